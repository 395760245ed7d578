// Finds an "all" that may mean the people, or an earlier message, and not the dates.
