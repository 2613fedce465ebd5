// What this tab does when another has saved the dinner.
import ./address
import ./guest
import ./journal { Journal }
import ./saving

pub fn follow() {
  // The journal starts again, or else Undo here would erase the other tab's change. A friend's
  // dinner stays for as long as its link is in the address bar.
  var restarted = Journal(saving.load())
  if guest.undoable == :link and address.has_link() {
    restarted.record(:link, guest.chosen, guest.dinner)
  } else {
    address.forget_link()
  }

  // Only the result of the other tab's step is known here, so this guesses what kind it was.
  (before, after) = (guest.dinner, restarted.dinner())
  is_unrelated = not after.shares_family(before) and not after.is_nudged_from(before)
  is_replaced = is_unrelated and before.has_holes() and after.has_holes()
  course = if is_replaced {
    after.courses[0].id
  } else {
    after.stand_in(before.ids(), guest.chosen)
  }

  guest.adopt(restarted, course, is_swap: is_unrelated)
}
