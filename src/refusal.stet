// Why a command was refused, and how that's put to the player. A refused command changes nothing.
import ./names

pub type Refusal =
  | unknown_command
  | usage(form: Text)
  | bad_name
  | not_joined
  | already_joined
  | name_taken
  | wrong_key
  | yard_full
  | still_green
  | no_green_layer
  | already_hanging

pub fn Refusal.explain(self) -> Text {
  match self {
    :unknown_command => "That isn't a command. Try: help"
    :usage(form) => "Write it as: {form}"
    :bad_name => "A name is 1 to {names.max_size} letters, digits or hyphens."
    :not_joined => "Come in first: join NAME"
    :already_joined => "You have already joined."
    :name_taken => "That name is taken. If it's yours: join NAME KEY"
    :wrong_key => "That key doesn't fit that name."
    :yard_full => "The yard has no room for another dyer."
    :still_green => "Its last layer is still green. Let that air on the line, or rinse it off."
    :no_green_layer => "It has no green layer. Dip it first."
    :already_hanging => "It's already on the line."
  }
}
