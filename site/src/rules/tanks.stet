// How many spare tanks a rhythm needs. A tank holds one batch, and each place has its own.
import ./recipe { Pauses, Recipe, Step, pause_after }
import ./schedule { Rhythm }

pub data Tanks { after: Step, count: Int }

// The places at which these pauses count on tanks, in order.
pub fn tanks_needed(recipe: Recipe, pauses: Pauses, rhythm: Rhythm) -> List<Tanks> {
  recipe.tanks_for(pauses)
    .map(after => Tanks { after, count: most_within(rhythm, pause_after(pauses, after)) })
}

// The most batches that start within so many steps, including where the rhythm repeats. They all
// reach a pause as far apart as they started.
fn most_within(rhythm: Rhythm, steps: Int) -> Int {
  var most = 0
  for first in 0..rhythm.size { most = max(most, starts_within(rhythm, first, steps)) }
  most
}

fn starts_within(rhythm: Rhythm, first: Size, steps: Int) -> Int {
  var count = 0, elapsed = 0
  while elapsed < steps {
    elapsed += rhythm[(first + count) % rhythm.size]
    count += 1
  }

  count
}
