// The page's way in to the work that's done for every pixel. This module runs as Wasm, and a Relief
// stays there, so that only the lit picture is copied out.
import shading { Rgb }
import ./earth
import ./lighting { Light }
import ./paving
import ./roots { Branch }
import ./slabs { Slab }
import ./surface { Side, Surface }
import ./viewport { Viewport }

pub unique type Relief { surface: Surface }

export fn of_floor(slabs: List<Slab>, side: Side, seen: Viewport) -> Relief {
  Relief { surface: paving.pave(slabs, List.filled(slabs.size, false), side, seen: seen) }
}

// `barks` has a color for each branch.
export fn of_trench(
  slabs: List<Slab>,
  lifted: List<Bool>,
  branches: List<Branch>,
  barks: List<Rgb>,
  side: Side,
  seen: Viewport,
) -> Relief {
  var floor = paving.pave(slabs, lifted, side, seen: seen)
  for index, branch in branches { earth.add_root(edit floor, branch, barks[index]) }

  Relief { surface: floor }
}

export fn picture(relief: Relief, light: Light) -> List<u8> {
  lighting.shine(relief.surface, light)
}

export fn close_up(part: Relief, whole: Relief, light: Light) -> List<u8> {
  lighting.shine_on_part(part.surface, whole.surface, light)
}
