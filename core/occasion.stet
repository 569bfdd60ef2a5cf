// The named days that a period has left, and what each is expected from.

import time { Date }

// `expected_from` is the latest kept day with this name, before the days left. If there's none, the
// occasion is projected as an ordinary day.
pub data Occasion { date: Date, name: Text, expected_from: Source? }

// A past day, and what it brought.
pub data Source { date: Date, amount: Int }
