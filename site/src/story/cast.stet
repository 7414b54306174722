// Who's aboard, and what their worlds are called and look like. The rules know nothing of this.
import ../rules/timetable { Sailing }
import ../rules/voyage { Voyage }

pub type Terrain = ringed | volcanic | forested | icy | banded

// A world's color is also its passenger's, everywhere on the page.
pub table Place | title: Str  | color: Literal | shade: Literal | terrain: Terrain | sight: Str {
  saturn        | "Saturn"    | "#ffd479"      | "#a8702c"      | :ringed          | "the rings"
  ember         | "Ember"     | "#ff8f70"      | "#9c3535"      | :volcanic        | "the volcano baths"
  marmalade     | "Marmalade" | "#ff8f70"      | "#a8442a"      | :banded          | "the orange storms"
  verdigris     | "Verdigris" | "#7fe3b0"      | "#21775f"      | :forested        | "the glass forests"
  fennel        | "Fennel"    | "#7fe3b0"      | "#2f7a4c"      | :banded          | "the floating meadows"
  tarn          | "Tarn"      | "#7cc8ff"      | "#2d5ca6"      | :icy             | "the singing glaciers"
  brine         | "Brine"     | "#7cc8ff"      | "#23639c"      | :forested        | "the kelp towers"
  vesper        | "Vesper"    | "#dba2ff"      | "#6a3fa3"      | :banded          | "the all-day sunsets"
  damson        | "Damson"    | "#dba2ff"      | "#7a3590"      | :volcanic        | "the plum geysers"
}

pub table Person | title: Str       | trade: Str {
  ottilie        | "Aunt Ottilie"   | "beekeeper"
  pym            | "Mr. Pym"        | "ticket inspector"
  juno           | "Juno Vega"      | "tuba player"
  okafor         | "Dr. Okafor"     | "sleep scientist"
  biscuit        | "Biscuit"        | "a dog"
  anselm         | "Brother Anselm" | "monk"
  mei            | "Chef Mei"       | "cook"
  haddad         | "Prof. Haddad"   | "mapmaker"
  duchess        | "The Duchess"    | "duchess"
  wim            | "Wim"            | "aged nine"
}

pub data Ticket { person: Person, place: Place }

// Each voyage has one world from each list, so that no two share a color.
const places_by_color: List<List<Place>> = [
  [:ember, :marmalade],
  [:verdigris, :fennel],
  [:tarn, :brine],
  [:vesper, :damson],
]

// A ticket for each passenger, in the voyage's order. Settlers always call the outermost world
// Saturn.
pub fn tickets_for(sailing: Sailing, voyage: Voyage) -> List<Ticket> {
  worlds = voyage.system.worlds
  List.filled_by(worlds.size, index => {
    rank = worlds.count(world => world.orbit.radius < worlds[index].orbit.radius)
    Ticket {
      person: Person.all[(Int(sailing) * 7 + index) % Person.all.size],
      place: if rank == worlds.size - 1 { :saturn } else { inner_place(Int(sailing), rank) },
    }
  })
}

fn inner_place(sailing: Int, rank: Int) -> Place {
  choices = places_by_color[(sailing + rank) % places_by_color.size]
  choices[sailing / (rank + 1) % choices.size]
}

test "every voyage has five people and five colors, and a Saturn farthest out" {
  sailing = each(Sailing.all)
  voyage = sailing.voyage()
  tickets = tickets_for(sailing, voyage)
  expect Set.of(tickets.map(ticket => ticket.person)).size == 5
  expect Set.of(tickets.map(ticket => "{ticket.place.color}")).size == 5
  saturn = tickets.find_where(ticket => ticket.place == :saturn) else panic("there's no Saturn")
  expect voyage.system.worlds[saturn].orbit.radius == 10.0
}
