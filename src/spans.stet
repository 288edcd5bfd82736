// Stretches of time.
import json { Json }
import server/store

// A span leaves out its end, so one can start just as another ends.
pub data Span { starts_at: Moment, ends_at: Moment }
  where starts_at < ends_at, "has to end after it starts"

pub Span is Json

pub fn Span.length(self) -> Duration { @ends_at - @starts_at }

pub fn Span.overlaps(self, other: Span) -> Bool {
  claim result == (max(@starts_at, other.starts_at) < min(@ends_at, other.ends_at))

  @starts_at < other.ends_at and other.starts_at < @ends_at
}

// The hours that a worker offers. The spans are in order, with a gap between each and the next.
pub type Hours { pub readonly spans: List<Span> }
pub Hours is store.Row
pub Hours is Equal

// Joins offers that touch or overlap, since a session may run across them.
pub fn Hours.new(offers: [Span]) -> Hours {
  var spans = List<Span>()
  for offer in offers.sorted_by(span => span.starts_at) {
    if spans.last() is some(last) and offer.starts_at <= last.ends_at {
      spans[spans.size - 1] = Span { ..last, ends_at: max(last.ends_at, offer.ends_at) }
    } else {
      spans.push(offer)
    }
  }

  Hours { spans }
}

pub fn Hours.cover(self, wanted: Span) -> Bool {
  started = @spans.partition_point(span => span.starts_at <= wanted.starts_at)
  started > 0 and wanted.ends_at <= @spans[started - 1].ends_at
}
