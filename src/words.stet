// The words that books are invented from. No list repeats itself, which keeps names apart.

pub const given_names: List<Text> = [
  "Ada", "Anselm", "Beatrix", "Casimir", "Cornelia", "Edmund", "Elspeth", "Fabian", "Hester",
  "Ignatius", "Imogen", "Jerome", "Leopold", "Lucasta", "Maren", "Octavia", "Piers", "Rosamund",
  "Silas", "Tabitha", "Ursula", "Valentin",
]

pub const surname_starts: List<Text> = [
  "Ash", "Brack", "Cold", "Dun", "Fair", "Gall", "Hawk", "Kings", "Lark", "Mar", "Nor", "Pen",
  "Quill", "Rook", "Thorn", "Wyn",
]

pub const surname_ends: List<Text> = [
  "bury", "combe", "croft", "dale", "field", "gate", "hurst", "more", "ridge", "stow", "wick",
  "worth",
]

pub const title_forms: List<Text> = [
  "A Defence of",
  "A Natural History of",
  "A Treatise on",
  "An Apology for",
  "Conversations on",
  "Evenings among",
  "In Praise of",
  "Letters concerning",
  "Meditations on",
  "Notes against",
  "The Book of",
  "The Decline of",
  "The Secret Life of",
  "Travels among",
]

pub const title_subjects: List<Text> = [
  "Almanacs", "Bees", "Bell Towers", "Borrowed Coats", "Canals", "Clockmakers", "Comets", "Echoes",
  "Ferrymen", "Fog", "Hedges", "Idle Hours", "Inkwells", "Lighthouses", "Lost Keys", "Maps",
  "Moths", "Orchards", "Salt Marshes", "Small Islands", "Staircases", "Tides", "Weathervanes",
  "Winter Roads",
]

pub const places: List<Text> = [
  "Avenmouth", "Belisar", "Carrowmere", "Drossel", "Esterhaven", "Falkirch", "Grisby", "Lindisholt",
  "Ombrey", "Port Sallow", "Tessaly", "Varne",
]

// A quotation is "<topic> is the <epithet> <role> of <owner>". Only its topic never changes.
pub const topics: List<Text> = [
  "Absence", "Ambition", "Boredom", "Candour", "Caution", "Chance", "Charity", "Courage",
  "Courtesy", "Curiosity", "Custom", "Delay", "Doubt", "Duty", "Envy", "Error", "Exile", "Fame",
  "Flattery", "Folly", "Friendship", "Gossip", "Gratitude", "Grief", "Habit", "Haste", "Hope",
  "Hunger", "Irony", "Laughter", "Leisure", "Luck", "Memory", "Mercy", "Modesty", "Nostalgia",
  "Patience", "Pride", "Reason", "Regret", "Rumour", "Silence", "Sleep", "Solitude", "Thrift",
  "Vanity", "Wit", "Wonder",
]

pub const epithets: List<Text> = [
  "borrowed", "cheapest", "crooked", "faithful", "last", "oldest", "only", "second", "secret",
  "unpaid",
]

pub const roles: List<Text> = [
  "almanac", "anchor", "compass", "doorkeeper", "harvest", "inheritance", "ladder", "lantern",
  "overcoat", "tutor",
]

pub const owners: List<Text> = [
  "a long winter", "a small town", "kings", "old age", "scholars", "the defeated", "the poor",
  "the shipwrecked", "the sleepless", "travellers",
]

// A sentence on any page is an opening, a remark about the book's subject, and an aside.
pub const openings: List<Text> = [
  "It is commonly supposed that",
  "My late uncle maintained that",
  "The ancients were sure that",
  "I was told at an inn that",
  "No careful observer will deny that",
  "It remains to be shown that",
  "The parish records suggest that",
  "I used to believe that",
]

pub const remarks: List<Text> = [
  "is best left to the young",
  "has ruined better minds than mine",
  "repays an early start",
  "was better understood before the war",
  "cannot be had from books",
  "improves the character",
  "has never been properly taxed",
  "begins and ends in damp stockings",
]

pub const asides: List<Text> = [
  "though the bishop thought otherwise",
  "at least in the northern counties",
  "and I shall return to this",
  "whatever my critics may say",
  "as the next chapter will show",
  "but the reader must judge",
  "which is some comfort",
  "except on feast days",
]

pub const attributions: List<Text> = [
  "As a better writer has it",
  "One recalls the old saying",
  "It has been well said",
  "I copy this from my commonplace book",
]
