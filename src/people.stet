// Who may come to the door. The player names people by first name, so no two are the same.

pub table Family | first_name: Str | surname: Str | granddaughter: Str {
  abara          | "Moses"         | "Abara"      | "Joy"
  bell           | "Cecil"         | "Bell"       | "Poppy"
  costa          | "Nina"          | "Costa"      | "Gina"
  dunne          | "Bridie"        | "Dunne"      | "Orla"
  evans          | "Ivor"          | "Evans"      | "Sian"
  finch          | "Mabel"         | "Finch"      | "Wendy"
  gold           | "Saul"          | "Gold"       | "Ruth"
  hart           | "Edith"         | "Hart"       | "Carol"
  iyer           | "Ravi"          | "Iyer"       | "Mira"
  jones          | "Gwen"          | "Jones"      | "Beth"
  kemp           | "Percy"         | "Kemp"       | "Linda"
  lamb           | "Hilda"         | "Lamb"       | "Sally"
  marsh          | "Walter"        | "Marsh"      | "Dawn"
  nowak          | "Oskar"         | "Nowak"      | "Zofia"
  orr            | "Angus"         | "Orr"        | "Fiona"
  pike           | "Ada"           | "Pike"       | "Tess"
  quinn          | "Frank"         | "Quinn"      | "Erin"
  rossi          | "Leo"           | "Rossi"      | "Carla"
  shaw           | "Doris"         | "Shaw"       | "Jill"
  tan            | "Kim"           | "Tan"        | "Mei"
  usher          | "Vera"          | "Usher"      | "Penny"
  vane           | "Hugo"          | "Vane"       | "Clare"
  webb           | "Tom"           | "Webb"       | "Anna"
  young          | "Una"           | "Young"      | "Hazel"
}

pub table Want | wish: Str     | complaint: Str {
  dry_bed      | "a dry bed"   | "dripped on"
  warmth       | "warmth"      | "cold"
  plumbing     | "good drains" | "sick of the drains"
  quiet        | "quiet"       | "kept awake by the noise"
  roses        | "roses"       | "pining for roses"
  apples       | "apples"      | "short of apples"
  birds        | "a poplar"    | "short of birds to watch"
  light        | "no poplar"   | "robbed of light by the poplar"
}

pub type Habit =
  | harmless
  | noisy      // spoils the quiet of the rooms above and below
  | handy      // leaves the boiler so well serviced that it can't break down in the next decade
  | gardening  // keeps roses blooming into the next decade

pub table Trade | title: Str      | want: Want | habit: Habit {
  clerk         | "clerk"         | :dry_bed   | :harmless
  sailor        | "old sailor"    | :warmth    | :harmless
  trombonist    | "trombonist"    | :warmth    | :noisy
  nurse         | "night nurse"   | :quiet     | :harmless
  novelist      | "novelist"      | :quiet     | :harmless
  dancer        | "tap dancer"    | :plumbing  | :noisy
  doctor        | "doctor"        | :plumbing  | :harmless
  beekeeper     | "beekeeper"     | :roses     | :harmless
  singer        | "opera singer"  | :roses     | :noisy
  baker         | "pie maker"     | :apples    | :harmless
  birdwatcher   | "birdwatcher"   | :birds     | :harmless
  plumber       | "plumber"       | :apples    | :handy
  stoker        | "stoker"        | :quiet     | :handy
  florist       | "florist"       | :roses     | :gardening
  vicar         | "retired vicar" | :warmth    | :gardening
  painter       | "painter"       | :light     | :harmless
}

test "no two people share a first name" {
  names = Family.all.flat_map(family => [family.first_name, family.granddaughter])
  expect names.sorted().chunks_by(name => name).size == 2 * Family.all.size
}
