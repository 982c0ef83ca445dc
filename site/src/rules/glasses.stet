// Glasses aren't a body part, so a finished design can cut them. Two children then get half a pair.
import ./design { Design, PupilId, pupil_count }

// Glasses are drawn between these depths.
const glasses_top = 200
const glasses_bottom = 310

// The pupils whose glasses the long cut goes through, in printed order.
pub fn with_cut_glasses(design: Design) -> List<PupilId> {
  claim every id: PupilId {
    pupil = design.pupils[id]
    result.has(id) == (pupil.look.face == :glasses and 200 < design.cuts.level - pupil.top < 310)
  }

  claim every place in 1..result.size { result[place - 1] < result[place] }

  var found = List<PupilId>()
  for id in 0..pupil_count {
    is_wearer = design.pupils[id].look.face == :glasses
    if is_wearer and glasses_top < design.depth(id) < glasses_bottom { found.push(id) }
  }

  found
}
