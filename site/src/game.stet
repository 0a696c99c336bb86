// The game that's being played.
import ./chain { Chain }
import ./dances { Dance }

pub var dance = Dance.kesh
pub live routine = @dance.routine()
pub var chain = Chain(Dance.kesh.routine().stresses())
