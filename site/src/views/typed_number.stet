// A box for a saved number is tied to a var of its own, so that a half-typed number stays. The
// number is saved at each key. If it waited for her next click, a warning could move the page under
// that click.

// Keeps such a var up to date, since another tab, or Undo, may change the number. The caller draws
// the box, as a field can't be tied to a generic var, and only some boxes may be left empty.
pub view FollowSaved<T: Copy + Owned + Equal>(edit typed: T, saved: T) {
  task follow {
    restart on saved

    @typed = saved
  }
}
