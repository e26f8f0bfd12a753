// The plants that the hand-written tests begin with.
import idmap { Id }
import tielines { DestinationId, FrameId, Pool, SourceId, TieId }

// Returns an id that no pool in these tests gives out.
pub fn unknown<T>() -> Id<T> { Id.from_number<T>(999_999) }

// A studio with three cameras, whose ties run to a control room with four monitors and a player.
pub data NumberedPlant {
  pool: Pool,
  studio: FrameId,
  control: FrameId,
  cameras: List<SourceId>,
  player: SourceId,
  monitors: List<DestinationId>,
  ties: List<TieId>,
}

pub fn NumberedPlant.with_ties(count: Size) -> NumberedPlant {
  var pool = Pool.new()
  studio = pool.add_frame("Studio")
  control = pool.add_frame("Control")
  cameras = List.filled_by(3, n => pool.add_source("CAM {n}", studio))
  player = pool.add_source("VTR", control)
  monitors = List.filled_by(4, n => pool.add_destination("MON {n}", control))
  ties = List.filled_by(count, n => pool.add_tie("TIE {n}", studio, control))
  NumberedPlant { pool, studio, control, cameras, player, monitors, ties }
}

// TIE 1 and TIE 2 run from Studio to Control, and BACK runs the other way. Every source but BARS is
// in Studio, every destination is in Control, and PROGRAM is on air.
pub data TwoFramePlant {
  pool: Pool,
  tie_1: TieId,
  tie_2: TieId,
  back: TieId,
  cam_4: SourceId,
  news: SourceId,
  clock: SourceId,
  bars: SourceId,
  program: DestinationId,
  mon_1: DestinationId,
  mon_2: DestinationId,
}

pub fn TwoFramePlant.new() -> TwoFramePlant {
  var pool = Pool.new()
  studio = pool.add_frame("Studio")
  control = pool.add_frame("Control")
  tie_1 = pool.add_tie("TIE 1", from: studio, to: control)
  tie_2 = pool.add_tie("TIE 2", from: studio, to: control)
  back = pool.add_tie("BACK", from: control, to: studio)
  cam_4 = pool.add_source("CAM 4", studio)
  news = pool.add_source("NEWS", studio)
  clock = pool.add_source("CLOCK", studio)
  bars = pool.add_source("BARS", control)
  program = pool.add_destination("PROGRAM", control)
  mon_1 = pool.add_destination("MON 1", control)
  mon_2 = pool.add_destination("MON 2", control)
  pool.set_on_air(program, true)
  TwoFramePlant { pool, tie_1, tie_2, back, cam_4, news, clock, bars, program, mon_1, mon_2 }
}

// UP 1 and UP 2 run from Studio to Hub, and DOWN 1 and DOWN 2 from Hub to Control. Every source but
// BARS is in Studio, and every destination but REC is in Control. Those two are in Hub, and PROGRAM
// is on air.
pub data HubPlant {
  pool: Pool,
  studio: FrameId,
  hub: FrameId,
  control: FrameId,
  up_1: TieId,
  up_2: TieId,
  down_1: TieId,
  down_2: TieId,
  cam_4: SourceId,
  news: SourceId,
  clock: SourceId,
  bars: SourceId,
  rec: DestinationId,
  program: DestinationId,
  mon_1: DestinationId,
  mon_2: DestinationId,
}

pub fn HubPlant.new() -> HubPlant {
  var pool = Pool.new()
  studio = pool.add_frame("Studio")
  hub = pool.add_frame("Hub")
  control = pool.add_frame("Control")
  program = pool.add_destination("PROGRAM", control)
  pool.set_on_air(program, true)
  HubPlant {
    studio,
    hub,
    control,
    up_1: pool.add_tie("UP 1", from: studio, to: hub),
    up_2: pool.add_tie("UP 2", from: studio, to: hub),
    down_1: pool.add_tie("DOWN 1", from: hub, to: control),
    down_2: pool.add_tie("DOWN 2", from: hub, to: control),
    cam_4: pool.add_source("CAM 4", studio),
    news: pool.add_source("NEWS", studio),
    clock: pool.add_source("CLOCK", studio),
    bars: pool.add_source("BARS", hub),
    rec: pool.add_destination("REC", hub),
    program,
    mon_1: pool.add_destination("MON 1", control),
    mon_2: pool.add_destination("MON 2", control),
    pool,
  }
}

// CAM 4 is on PROGRAM by UP 1 and DOWN 1, and NEWS is on MON 1 by UP 2 and DOWN 2.
pub fn HubPlant.busy() -> HubPlant {
  var plant = HubPlant.new()
  _ = plant.pool.route(plant.cam_4, plant.program)
  _ = plant.pool.route(plant.news, plant.mon_1)
  plant
}
