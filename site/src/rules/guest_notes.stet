// What the guest list says of each villager.
import ./festival { Standing }
import ./film { Kind }
import ./tastes { Pace, Tastes }

// This lets the rider plan for them.
pub fn describe(tastes: Tastes) -> Text {
  var habits: List<Text> = [pace_habit(tastes.pace)]
  if tastes.eyes == :weak { habits.push("Needs a bright lamp.") }
  if tastes.is_sleepy { habits.push("Dozes easily.") }
  if tastes.temper == :prickly { habits.push("Quick to leave.") }
  "Loves {plural(tastes.favorite)}, yawns at {plural(tastes.bugbear)}. {habits.join(" ")}"
}

table pace_habit(pace: Pace) -> Str {
  :brisk     => "Laughs if it's fast."
  :exacting  => "Wants the exact speed."
  :easygoing => "Forgives a wobble."
  :leisurely => "Doesn't mind it slow."
}

table plural(kind: Kind) -> Str {
  :chase     => "chases"
  :pie_fight => "pie fights"
  :speech    => "speeches"
  :kiss      => "kisses"
  :sunset    => "sunsets"
}

// Why someone isn't at tonight's show.
pub fn excuse(standing: Standing) -> Text? {
  match standing {
    :due => none
    :queued(place) => "Not invited yet: No. {place} in the queue."
    :at_home => "Staying home tonight, after giving two stars."
    :gone => "Walked out, and gone for good."
  }
}
