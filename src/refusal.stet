// Why a command was refused, and how that's put to the player. A refused command changes nothing.
import ./grid { Area, Row }
import ./motion { Chore }
import ./names { Name }
import ./wording { ready_to_finish, under_the_lid, ways_to_vote }

pub type Refusal =
  | unknown_command
  | usage(form: Text)
  | bad_name
  | not_joined
  | already_joined
  | name_taken
  | wrong_key
  | yard_full
  | still_green
  | no_green_layer
  | already_hanging
  | nothing_to_dye
  | vat_resting
  | dip_must_wait(depth: Row, obstacle: Obstacle)
  | bad_squares
  | empty_bench
  | no_such_banner
  | title_taken
  | too_many_banners(limit: Int)
  | bad_depth
  | unspeakable
  | vat_full
  | just_fed
  | vat_clear
  | voting_on(Chore)  // The line was, or may have been, meant for a vote other than the open one.
  | no_motion
  | bad_shade
  | bad_picture
  | too_blue(Area)
  | too_green(Area)
  | booked_too_dark(Area)
  | no_target
  | white_target
  | plan_done
  | undyed
  | finished
  | too_fast
  | waiting
  | has_place(title: Name)
  | no_place
  | queue_full
  | nothing_to_undo
  | dipped_since

// What's in the way of a dip that could be booked instead.
pub type Obstacle = queue | lid | spoiled | short(needed: Int, left: Int)

pub fn Refusal.explain(self) -> Text {
  match self {
    :unknown_command => "That isn't a command. Try: help"
    :usage(form) => "Write it as: {form}"
    :bad_name => "A name is 1 to {names.max_size} letters, digits or hyphens."
    :not_joined => "Come in first: join NAME"
    :already_joined => "You have already joined."
    :name_taken => "That name is taken. If it's yours: join NAME KEY"
    :wrong_key => "That key doesn't fit that name."
    :yard_full => "The yard has no room for another dyer."
    :still_green => "Its last layer is still green. Hang it and wait, or rinse it off."
    :no_green_layer => "It has no green layer. Dip it first."
    :already_hanging => "It's on the line. Wait for it to turn blue."
    :nothing_to_dye => "No square would take any dye at that depth."
    :vat_resting => under_the_lid
    :dip_must_wait(depth, obstacle) => "{obstacle.explain()}\nTo wait your turn: queue {depth}"
    :bad_squares => "Name squares from a1 to m9, as in: c4 a1-d3. Or write: all"
    :empty_bench => "There's no banner on your bench. Try: new TITLE"
    :no_such_banner => "There's no such banner."
    :title_taken => "You already have a banner with that title."
    :too_many_banners(limit) => "You have {limit} banners. Discard one first."
    :bad_depth => "A depth is 1 to 9 rows, counted from the bottom."
    :unspeakable => "You can only say what can be printed on one line."
    :vat_full => "The vat is already full."
    :just_fed => "The vat has just been fed. Try: vat"
    :vat_clear => "The vat has no air in it."
    :voting_on(chore) =>
      "The yard is voting on whether to {chore.name} the vat. Say: {ways_to_vote(chore)}"
    :no_motion => "There's nothing to vote on."
    :bad_shade => "A shade is 0 (white) to 4 (darkest)."
    :bad_picture => "Name one of the patterns, or give 9 rows of 13 shades (0 to 4), top row first."
    :too_blue(area) =>
      "Blue never gets lighter, and these are darker than the target: {grid.write_area(area)}"
    :too_green(area) =>
      "Rinse it before it sets, or these will be darker than the target: {grid.write_area(area)}"
    :booked_too_dark(area) =>
      "Leave the queue, or these will be darker than the target: {grid.write_area(area)}"
    :no_target => "It has no target. Try: patterns"
    :white_target => "The target is all white, so there's nothing to dye. Try: patterns"
    :plan_done => ready_to_finish
    :undyed => "It's still white. Dye it first."
    :finished => "That banner is finished, and hangs in the gallery."
    :too_fast => "That's too fast. Wait a little."
    :waiting => "It's waiting for the vat. Try: unqueue"
    :has_place(title) => "You already have a place, for {title}. Try: unqueue"
    :no_place => "You aren't in the queue."
    :queue_full => "The queue is full."
    :nothing_to_undo => "There's nothing to undo."
    :dipped_since => "It has been dipped since. Rinse it before it sets, and then undo."
  }
}

fn Obstacle.explain(self) -> Text {
  match self {
    :queue => "The queue comes first."
    :lid => under_the_lid
    :spoiled => "The vat has too much air in it to dye. Try: rest"
    :short(needed, left) => "That takes {needed} dye, and the vat has {left}. Try: feed"
  }
}
