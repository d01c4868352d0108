// The page's way in to the work that's done for every pixel. This module runs as Wasm, and a Relief
// stays there, so that only the lit picture is copied out.
import ./lighting { Light }
import ./paving
import ./slabs { Slab }
import ./surface { Side, Surface }

pub unique type Relief { surface: Surface }

export fn of_floor(slabs: List<Slab>, side: Side) -> Relief {
  Relief { surface: paving.pave(slabs, side) }
}

export fn picture(relief: Relief, light: Light) -> List<u8> {
  lighting.shine(relief.surface, light)
}
