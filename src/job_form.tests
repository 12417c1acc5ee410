// The order of the work is only as good as the dirt that's saved. So whatever someone does in the
// field for it, on any form, the job is saved with all that they named, or they're told why not.
import test_tabs { BrowserTab, css }
import server/scenarios
import ./kit { Home, lounge, pick_dirtied }
import ./main { play }

type Spot = Int where 0 <= it <= 2

// `write` only types, and `write_and_enter` ends with a key that picks the best match.
type Entry = pick(Spot) | write(Spot) | write_and_enter(Spot) | write_unknown | clear | remove_last
type Entries = List<Entry> where it.size <= 6

const spots: List<Text> = ["Windows", "Shelves", "Floor"]

// What the person has said so far.
data Named { chosen: List<Text>, written: Text = "" }

fn Named.enter(edit self, tab: BrowserTab, entry: Entry) {
  match entry {
    :pick(spot) | :write_and_enter(spot) => {
      if @chosen.has(spots[spot]) { return }
      if entry is :pick(_) {
        pick_dirtied(tab, "Lounge · {spots[spot]}")
      } else {
        @write(tab, spots[spot])
        tab.press("enter")
      }

      @chosen.push(spots[spot])
      @written = ""
    }
    :write(spot) => @write(tab, spots[spot])
    :write_unknown => @write(tab, "Rug")
    :clear => @write(tab, "")
    :remove_last => if @chosen.pop() is some(name) { tab.click("Remove: Lounge · {name}") }
  }
}

fn Named.write(edit self, tab: BrowserTab, text: Str) {
  tab.type("Surfaces it dirties", text)
  @written = text
}

// `dirtied` is how many surfaces are chosen when the form opens.
table Screen  | title_label: Str     | surface_label: Str  | button: Str | dirtied: Size {
  adding      | "Job"                | "Surface it cleans" | "Add job"   | 0
  finding     | "What did you find?" | "Where exactly?"    | "Add it"    | 0
  editing     | "Job"                | "Surface it cleans" | "Save"      | 1
  nearly_full | "Job"                | "Surface it cleans" | "Save"      | 19
}

fn open_form(home: Home, screen: Screen, dirties: [Text]) -> BrowserTab {
  for name in dirties { home.list_job("Wipe", "Lounge", name) }
  if screen is :editing | :nearly_full { home.list_job("Unchanged", "Lounge", "Ceiling", dirties) }
  tab = home.yuki.open_tab(match screen {
    :adding => "/plan/new"
    :finding => "/found"
    :editing | :nearly_full => "/plan/jobs/{home.card("Unchanged").id}"
  })

  tab.type(screen.title_label, "Dust")
  tab.type(screen.surface_label, "Ceiling")
  tab
}

test "a job is saved with all the dirt that was named, or the form says what's wrong" (
  screen: Screen,
  entries: Entries,
) with scenarios, test_tabs {
  set_time_limit(2m)
  play(() => {
    home = lounge()
    var named = Named { chosen: List.filled_by(screen.dirtied, i => "Peg {i}") }
    tab = open_form(home, screen, named.chosen)
    for entry in entries { named.enter(tab, entry) }
    tab.click(screen.button)

    saved = home.cards().first_where(it => it.title == "Dust")
    if named.written == "" and named.chosen.size <= 20 {
      expect saved?.dirties.map(place => Text(place.surface)) == named.chosen
    } else {
      expect saved is none and tab.count(css(".field-error")) == 1
    }
  })
}
