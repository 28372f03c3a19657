// The notices that come and go over the yard.
import widgets/toasts
import ./rules/trees { Species }

// Only a toast with a button goes when its caller is stopped, as the last refusal has to. The
// styles hide the button.
pub action say_why(reason: Text) {
  restart if running

  _ = await toasts.show_with_button(reason, "", kind: :warning, duration: 3s)
}

// Tells of each pale shape that's been found, but for the first few, which have been told of.
pub fn announce(found: [Species], already_told: Int) {
  for k in already_told..found.size {
    name = found[k].title.lower_ascii()
    toasts.show("You've uncovered a pale {name} leaf. That's {k + 1} of {Species.all.size}.")
  }
}
