// What the runner has to say for herself.
import ../rules/exam { Entry }
import ../rules/legs { Body }
import ../rules/pair { Pupil }
import ../rules/stop { StopKind }

// A miss of more centimeters than this takes her by surprise.
pub const surprising_miss = 45

type Feeling = overshot | undershot | hit(StopKind) | fell | starred | steady

table lines(pupil: Pupil, feeling: Feeling) -> [Str; 3] {
  :pip   | :overshot     => ["I barely pushed!", "Where are the brakes?", "So. Much. Leg."]
  :pip   | :undershot    => ["Was I always this short?", "That used to work!", "I miss the stilts."]
  :pip   | :hit(:wall)   => ["Stuck the wall!", "Is wall an event?", "Hello, wall."]
  :pip   | :hit(:hurdle) => ["Toes, meet hurdle.", "That hurdle jumped!", "A hurdle isn’t a beam."]
  :pip   | :hit(:banner) => ["I used to fit under banners!", "Hello, banner.", "I’m wearing the banner."]
  :pip   | :fell         => ["That was choreography.", "No judges saw that.", "Ta-da?"]
  :pip   | :starred      => ["A perfect ten!", "Gold suits me.", "Stuck it!"]
  :pip   | :steady       => ["Toes pointed.", "And… present!", "Nine point eight."]
  :greta | :overshot     => ["Over the bar!", "Who oiled my knees?", "Too much boot!"]
  :greta | :undershot    => ["Is that all they do?", "Where’s the rest of me?", "Who moved the mat?"]
  :greta | :hit(:wall)   => ["Saved by the wall!", "Who set up that wall?", "Good wall, that."]
  :greta | :hit(:hurdle) => ["That hurdle tripped me!", "Book that hurdle!", "Late tackle, hurdle."]
  :greta | :hit(:banner) => ["Headed the banner!", "In off the banner!", "Low banner, ref!"]
  :greta | :fell         => ["Foul! Ref!", "I meant to dive.", "Own goal."]
  :greta | :starred      => ["Keeper’s!", "What a save!", "Safe hands."]
  :greta | :steady       => ["Clean sheet.", "Had it covered.", "Routine."]
}

pub table on_finding_herself_in(pupil: Pupil, body: Body) -> Str {
  :pip   | :lanky => "Why is the floor so far away?"
  :pip   | :tiny  => "Did you shrink these?"
  :greta | :tiny  => "Who raised the ceiling?"
  :greta | :lanky => "Hello, knees. It’s me."
}

// `turn` picks among her lines, so that she doesn't say the same one twice running.
pub fn on_landing(entry: Entry, turn: Size) -> Text {
  choices = lines(entry.jump.pupil, feeling_after(entry))
  choices[turn % choices.size]
}

fn feeling_after(entry: Entry) -> Feeling {
  jump = entry.jump
  if jump.stopped_by() is some(thing) { return :hit(thing) }
  if entry.has_star { return :starred }
  if jump.miss() > surprising_miss {
    return if jump.actual_length() > jump.intended_length() { :overshot } else { :undershot }
  }

  if entry.surface is none { :fell } else { :steady }
}
