// Finds the words that limit "all", where punctuation sets them apart from it.
