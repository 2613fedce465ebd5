// The address bar, where a link brings a friend's dinner and Back brings the guest's own.
import router
import widgets/toasts
import ./dinner { Dinner }
import ./guest
import ./recipe
import ./saving

pub fn has_link() -> Bool { not router.fragment().is_empty() }

pub fn forget_link() {
  if has_link() { router.replace("/") }
}

task follow_address {
  restart on router.fragment(), router.arrival

  if not has_link() {
    if router.arrival == :back_forward { come_home() }
  } else if recipe.parse_dinner(router.fragment()) is some(gift) {
    receive(gift)
  } else {
    toasts.show("That link is torn, so its napkin can't be opened.", kind: :warning)
  }
}

fn receive(gift: Dinner) {
  // When Copy link has put it in the address bar, its arrival is `:replaced`, and nothing changes.
  if not gift.is_like(guest.dinner) {
    guest.borrow(gift)
    toasts.show("Someone has passed you a {gift.noun()}.")
  } else if router.arrival != :replaced {
    guest.show_same_dinner()
  }
}

// The guest's own address shows what a reload of it would.
fn come_home() {
  if guest.journal.is_borrowed() { guest.return_to(guest.journal.waiting() else saving.load()) }
}
