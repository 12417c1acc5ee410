// A small Japanese home and its jobs, for a parent to start from.
import ../share/room_kind { RoomKind }
import ../share/words { Label, Note, Title }
import ./job { DryingMinutes }

pub data SampleRoom {
  name: Label,
  kind: RoomKind,
  jobs: List<SampleJob>,
  reached_through: Label? = none,
}

// `dirties` has surfaces in the job's own room. `dirties_elsewhere` names a room and a surface.
pub data SampleJob {
  title: Title,
  cleans: Label,
  dirties: List<Label> = [],
  dirties_elsewhere: List<(Label, Label)> = [],
  drying_minutes: DryingMinutes = 0,
  needs_adult: Bool = false,
  note: Note = "",
}

pub const sample_rooms: List<SampleRoom> = [
  SampleRoom {
    name: "Tatami room",
    kind: :tatami,
    jobs: tatami_jobs,
    reached_through: "Living room",
  },
  SampleRoom { name: "Bedroom", kind: :bedroom, jobs: bedroom_jobs },
  SampleRoom {
    name: "Balcony",
    kind: :outside,
    jobs: balcony_jobs,
    reached_through: "Living room",
  },
  SampleRoom { name: "Living room", kind: :living, jobs: living_jobs },
  SampleRoom {
    name: "Kitchen",
    kind: :kitchen,
    jobs: kitchen_jobs,
    reached_through: "Living room",
  },
  SampleRoom { name: "Bath", kind: :bath, jobs: bath_jobs },
  SampleRoom { name: "Toilet", kind: :toilet, jobs: toilet_jobs },
  SampleRoom { name: "Genkan", kind: :entrance, jobs: genkan_jobs },
]

const tatami_jobs: List<SampleJob> = [
  SampleJob {
    title: "Dust the kamidana",
    cleans: "Kamidana",
    dirties: ["Shoji", "Tatami"],
    needs_adult: true,
    note: "The shrine shelf comes first. Use a new, dry cloth.",
  },
  SampleJob {
    title: "Strip the old shoji paper",
    cleans: "Shoji",
    dirties: ["Tatami"],
    drying_minutes: 45,
  },
  SampleJob {
    title: "Wipe the tatami",
    cleans: "Tatami",
    drying_minutes: 30,
    note: "Wring the cloth out well, and follow the weave.",
  },
]

const bedroom_jobs: List<SampleJob> = [
  SampleJob { title: "Sort the toys and books", cleans: "Shelves", dirties: ["Floor"] },
  SampleJob {
    title: "Beat and air the futons",
    cleans: "Futons",
    dirties_elsewhere: [("Balcony", "Floor")],
    drying_minutes: 120,
  },
  SampleJob { title: "Vacuum the bedroom", cleans: "Floor" },
]

const balcony_jobs: List<SampleJob> = [
  SampleJob {
    title: "Hose down the window screens",
    cleans: "Screens",
    dirties: ["Floor"],
    dirties_elsewhere: [("Living room", "Windows")],
    drying_minutes: 30,
  },
  SampleJob { title: "Scrub the balcony", cleans: "Floor" },
]

const living_jobs: List<SampleJob> = [
  SampleJob {
    title: "Dust the lights and the aircon",
    cleans: "Ceiling",
    dirties: ["Shelves", "Floor"],
    needs_adult: true,
    note: "The stepladder is in the hall cupboard.",
  },
  SampleJob { title: "Wipe the shelves and the TV", cleans: "Shelves", dirties: ["Floor"] },
  SampleJob { title: "Polish the windows", cleans: "Windows" },
  SampleJob { title: "Vacuum under the kotatsu", cleans: "Floor" },
  SampleJob { title: "Wax the floor", cleans: "Floor", drying_minutes: 60, needs_adult: true },
]

const kitchen_jobs: List<SampleJob> = [
  SampleJob {
    title: "Degrease the range hood",
    cleans: "Range hood",
    dirties: ["Stove", "Sink", "Floor"],
    needs_adult: true,
    note: "Soak the filter in hot water and baking soda.",
  },
  SampleJob {
    title: "Scrub the stove",
    cleans: "Stove",
    dirties: ["Sink", "Floor"],
    needs_adult: true,
  },
  SampleJob { title: "Clear out the fridge for the osechi", cleans: "Fridge", dirties: ["Sink"] },
  SampleJob { title: "Shine the sink", cleans: "Sink" },
  SampleJob { title: "Mop the kitchen", cleans: "Floor", drying_minutes: 20 },
]

const bath_jobs: List<SampleJob> = [
  SampleJob {
    title: "Bleach the ceiling and walls",
    cleans: "Walls",
    dirties: ["Tub", "Floor"],
    drying_minutes: 30,
    needs_adult: true,
    note: "Wear gloves, and keep the fan on.",
  },
  SampleJob { title: "Scrub the tub", cleans: "Tub", dirties: ["Floor"] },
  SampleJob { title: "Brush the floor and the drain", cleans: "Floor" },
]

const toilet_jobs: List<SampleJob> = [
  SampleJob { title: "Scrub the bowl", cleans: "Bowl", dirties: ["Floor"] },
  SampleJob { title: "Wipe the toilet floor", cleans: "Floor" },
]

const genkan_jobs: List<SampleJob> = [
  SampleJob { title: "Empty the shoe cupboard", cleans: "Shoe cupboard", dirties: ["Floor"] },
  SampleJob { title: "Wipe the door and the nameplate", cleans: "Door" },
  SampleJob {
    title: "Wash the entrance tiles",
    cleans: "Floor",
    drying_minutes: 15,
    note: "Then the kadomatsu can go out.",
  },
]
