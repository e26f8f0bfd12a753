// A call and its answer, in plain numbers, so that the model and the real pool can both take it.
import tielines { Refusal }

// Each kind of equipment is numbered as it's added. A number past the last is an unknown id.
pub type Step =
  | add_frame
  | add_source(Size)
  | add_destination(Size)
  | add_tie(Size, Size)
  | route(Size, Size)
  | record(Size, Size, List<Size>)
  | seize(Size, Size, Size?, Size?)
  | release(Size)
  | set_on_air(Size, Bool)
  | set_in_service(Size, Bool)

// A route's legs, and then the destinations that lost their picture.
pub type Answer = done | routed(List<ModelLeg>, List<Int>) | refused(Refusal)

pub data ModelLeg { tie: Int, is_fresh: Bool }
