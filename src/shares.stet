// Divides the critical path, or a part of it, among the services.
import ./critical { Piece }
import ./span { Nanos, Span }

pub data Share { service: Text, time: Nanos }

// Returns the time that each service has in these pieces, the largest first.
pub fn by_service(spans: [Span], pieces: [Piece]) -> List<Share> {
  claim result.sum(share => share.time) == pieces.sum(piece => piece.time.end - piece.time.start)
  claim every share in result { share.time == time_of(share.service, spans, pieces) }
  claim result.all_distinct(share => share.service)

  var totals = Map<Text, Nanos>()
  for done, piece in pieces {
    invariant totals.values().sum() == pieces[..done].sum(each => each.time.end - each.time.start)
    invariant every service: Text {
      (totals.get(service) else 0) == time_of(service, spans, pieces[..done])
    }

    totals.get_or_insert(spans[piece.span].service, 0) += piece.time.length()
  }

  totals.map((service, time) => Share { service, time }).sorted_by(share => -share.time)
}

pub spec fn time_of(service: Str, spans: [Span], pieces: [Piece]) -> Int {
  pieces.sum(piece => {
    is_in_service = piece.span < spans.size and spans[piece.span].service == service
    if is_in_service { piece.time.end - piece.time.start } else { 0 }
  })
}
