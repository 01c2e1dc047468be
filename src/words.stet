// The words that books are invented from. No list repeats itself, which keeps names apart.

pub const given_names: List<Text> = [
  "Ada", "Anselm", "Beatrix", "Casimir", "Cornelia", "Edmund", "Elspeth", "Fabian", "Hester",
  "Ignatius", "Imogen", "Jerome", "Leopold", "Lucasta", "Maren", "Octavia", "Piers", "Rosamund",
  "Silas", "Tabitha", "Ursula", "Valentin",
]

pub const surname_starts: List<Text> = [
  "Ash", "Brack", "Cold", "Dun", "Fair", "Gall", "Hawk", "Kings", "Lark", "Mar", "Nor", "Pen",
  "Quill", "Rook", "Thorn", "Wyn",
]

pub const surname_ends: List<Text> = [
  "bury", "combe", "croft", "dale", "field", "gate", "hurst", "more", "ridge", "stow", "wick",
  "worth",
]

pub const title_forms: List<Text> = [
  "A Defence of",
  "A Natural History of",
  "A Treatise on",
  "An Apology for",
  "Conversations on",
  "Evenings among",
  "In Praise of",
  "Letters concerning",
  "Meditations on",
  "Notes against",
  "The Book of",
  "The Decline of",
  "The Secret Life of",
  "Travels among",
]

pub const title_subjects: List<Text> = [
  "Almanacs", "Bees", "Bell Towers", "Borrowed Coats", "Canals", "Clockmakers", "Comets", "Echoes",
  "Ferrymen", "Fog", "Hedges", "Idle Hours", "Inkwells", "Lighthouses", "Lost Keys", "Maps",
  "Moths", "Orchards", "Salt Marshes", "Small Islands", "Staircases", "Tides", "Weathervanes",
  "Winter Roads",
]

pub const places: List<Text> = [
  "Avenmouth", "Belisar", "Carrowmere", "Drossel", "Esterhaven", "Falkirch", "Grisby", "Lindisholt",
  "Ombrey", "Port Sallow", "Tessaly", "Varne",
]

// A quotation is "<topic> is the <epithet> <role> of <owner>". Only its topic never changes.
pub const topics: List<Text> = [
  "Absence", "Ambition", "Boredom", "Candour", "Caution", "Chance", "Charity", "Courage",
  "Courtesy", "Curiosity", "Custom", "Delay", "Doubt", "Duty", "Envy", "Error", "Exile", "Fame",
  "Flattery", "Folly", "Friendship", "Gossip", "Gratitude", "Grief", "Habit", "Haste", "Hope",
  "Hunger", "Irony", "Laughter", "Leisure", "Luck", "Memory", "Mercy", "Modesty", "Nostalgia",
  "Patience", "Pride", "Reason", "Regret", "Rumour", "Silence", "Sleep", "Solitude", "Thrift",
  "Vanity", "Wit", "Wonder",
]

pub const epithets: List<Text> = [
  "borrowed", "cheapest", "crooked", "faithful", "last", "oldest", "only", "second", "secret",
  "unpaid",
]

pub const roles: List<Text> = [
  "almanac", "anchor", "compass", "doorkeeper", "harvest", "inheritance", "ladder", "lantern",
  "overcoat", "tutor",
]

pub const owners: List<Text> = [
  "a long winter", "a small town", "kings", "old age", "scholars", "the defeated", "the poor",
  "the shipwrecked", "the sleepless", "travellers",
]
