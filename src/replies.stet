// What a player is told of the orders that a beat took from them.
import ./animal { Refusal }
import ./beat { Answer }
import ./body { peak_for_fawn }
import ./describe { way_to }
import ./savanna { strength_to_chase }
import ./sight { View }
import ./words { percentage }

pub const head_lifted = "You lift your head."

pub fn to_orders(was: View, answers: [Answer]) -> List<Text> {
  var lines = List<Text>()
  for answer in answers {
    if answer.has_lifted_head { lines.push(head_lifted) }
    if answer.refusal is some(refusal) {
      lines.push(refusal_text(refusal))
    } else if acknowledgment(was, answer) is some(text) {
      lines.push(text)
    }
  }

  lines
}

table refusal_text(refusal: Refusal) -> Text {
  :not_a_gazelle  => "Only a gazelle can do that."
  :not_a_cheetah  => "Only a cheetah can do that."
  :in_a_chase     => "Not in the middle of a chase!"
  :not_in_a_chase => "That's for a chase."
  :in_the_air     => "You're still in the air."
  :not_in_sight   => "You can't see that one."
  :not_prey       => "That's a cheetah."
  :already_chased => "That one is already being chased."
  :too_tired      => "You need {percentage(strength_to_chase)} strength to start a chase."
  :winded         => "You're still panting from the last chase."
  :just_left_den  => "You've only just left your den."
  :no_green_grass => "There's no green grass here."
  :has_a_fawn     => "You already carry a fawn."
  :peak_too_low   => "You need a peak of {percentage(peak_for_fawn)} for that."
}

fn acknowledgment(view: View, answer: Answer) -> Text? {
  match answer.order {
    :stop => if view.rival is none { "You stop and rest." } else { none }
    :go(place) => "You trot off, to a spot {way_to(view, place)}."
    :swerve(side) => "You swerve {side.name}!"
    :pace(:sprint) => "You sprint flat out."
    :pace(:ease) => "You ease off, ready to turn."
    :graze => "You put your head down."
    :fawn => "You carry a fawn. Peak {percentage(answer.peak)}."
    :leap(_) | :chase(_) => none  // These have events of their own.
  }
}
