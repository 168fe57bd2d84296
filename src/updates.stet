// When a thing was last updated.
import time
import ./records { Entry }

// The latest date on a letter, whenever it was recorded.
pub fn latest(entries: [Entry]) -> time.Date? { entries.map(entry => entry.exchange.date).max() }
