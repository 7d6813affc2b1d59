// Every record has a song and an artist, and no two records have the same pair.
import ./rules/wall { Record }

fn words_of(text: Str) -> List<Text> {
  text.replace("\n", " ").split(' ').list().map(word => "{word}")
}

const moods = words_of("""
  Midnight Velvet Lonesome Electric Paper Crooked Sugar Neon Rusty Sunday Backdoor Silver Restless
  Copper Sleepy Tin Honey Barefoot Runaway Clockwork Winter Golden Hollow Secondhand Lucky Moonlit
  Dusty Slow Wild Borrowed Faraway Little Stormy Indigo Last Uptown Salty
  """)

const subjects = words_of("""
  Shuffle Heart Highway Boogie Lullaby Stomp Letter Tango Rain Blues Parade River Waltz Mambo Train
  Serenade Twist Promise Rag Harbor Bounce Daydream Rumba Kiss Carousel Goodbye Strut Telegram Swing
  """)

const first_names = words_of("""
  Ada Benny Cleo Dizzy Etta Fats Gloria Hank Ida Jody Kit Lefty Mabel Nico Opal Pearl Quincy Rosa
  Slim Tito Una Vera Wanda
  """)

const last_names = words_of("""
  Sprocket Valentine Marlowe Okafor Delacroix Rivet Santos Lark Kowalski Bellweather Tanaka Flint
  Moreno Ratchet Dupree Lindqvist Vale Castellano Pike
  """)

// The lists' sizes are different primes, so their cycles don't line up again within the wall.
fn pick(words: [Text], record: Record) -> Text { words[record.cell() % words.size] }

pub fn song(record: Record) -> Text { "{pick(moods, record)} {pick(subjects, record)}" }

pub fn artist(record: Record) -> Text { "{pick(first_names, record)} {pick(last_names, record)}" }

test "all fifty thousand records are different" {
  var seen = Set<Text>()
  for cell in 0..wall.columns * wall.shelves {
    record = Record.in_cell(cell % wall.columns, cell / wall.columns) else continue
    seen.add("{song(record)} by {artist(record)}")
  }

  expect seen.size == 50_000
}
