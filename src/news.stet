// The line under the picture that says what has just happened, and its wording.
import ./cot { ticks_per_second }
import ./item { Conditions, Kind }
import ./menu { Order, Step }

// How long a piece of news is shown, unless another replaces it.
pub const news_ticks = 4 * ticks_per_second

pub data News { text: Text, is_good: Bool, age: Size = 0 }

// `order` is as the step has left it.
pub fn News.of_step(step: Step, order: Order) -> News {
  heading = if order.is_served() { "{order.course.title} served! " } else { "" }
  News { text: "{heading}{step.outcome}", is_good: true }
}

pub fn News.of_fall(kind: Kind, conditions: Conditions, has_spare_mug: Bool) -> News {
  text: Text = match kind {
    :mug if has_spare_mug => "There goes a mug. The spare stays in the bag today."
    :water if conditions.water_grams != kind.grams => {
      "{conditions.water_kilos()} kilos of water leave, and the cot swings back."
    }
    else => usual_farewell(kind)
  }

  News { text, is_good: false }
}

table usual_farewell(kind: Kind) -> Str {
  :orange => "An orange sets off for the valley."
  :egg    => "The egg is going to be scrambled."
  :mug    => "There goes the only mug."
  :jam    => "The jam is about to be spread very thin."
  :water  => "Eight kilos of water leave, and the cot swings back."
  :bread  => "The ravens thank you for the bread."
  :pan    => "The pan rings off every ledge on the way down."
}
