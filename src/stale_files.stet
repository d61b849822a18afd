// Chooses the entries that --stale-files prints.
import ./facts { BlindSpot, Item, Survey }
import ./terms { is_dead_for_sure, is_in_sight, may_name_its_writer }
import ./verdicts { Evidence, judge_all, tells_if_dead }

// Returns the entries that a script may remove, for each service in turn.
pub fn choose(survey: Survey) -> List<List<Item>> {
  spec spots = survey.blind_spots

  claim result.size == survey.services.size
  claim every at, service in survey.services {
    match judge_all(survey)[at].verdict {
      :stale => result[at] == service.items
      :inconsistent => result[at] == service.items.filter(item => is_dead_for_sure(item, spots))
      :live | :unknown => result[at].is_empty()
    }
  }

  // Whatever the verdict, nobody loses a file that they have, or that may hold their number.
  claim every items in result {
    every item in items {
      item.holders.is_empty() and not item.is_held_by_other and not may_name_its_writer(item)
    }
  }

  // Nor one that they may have out of the survey's sight.
  claim every items in result { is_in_sight(items, spots) }

  judgments = judge_all(survey)
  blind_spots: ProofOnly<List<BlindSpot>> = proof_only(spots)
  List.filled_by(judgments.size, at => match judgments[at].verdict {
    :stale => survey.services[at].items
    :inconsistent => left_behind(survey.services[at].items, judgments[at].evidence, blind_spots)
    :live | :unknown => []
  })
}

// Returns what an earlier launch left in an inconsistent service.
fn left_behind(
  items: [Item],
  evidence: [Evidence],
  blind_spots: ProofOnly<List<BlindSpot>>,
) -> List<Item> {
  proved require evidence.size == items.size
  proved require every at, item in items { tells_if_dead(evidence[at], item, blind_spots) }
  claim result == items.filter(item => is_dead_for_sure(item, blind_spots))

  var left = List<Item>()
  for at, item in items {
    invariant left == items[..at].filter(each => is_dead_for_sure(each, blind_spots))

    if is_left_behind(item, evidence[at]) { left.push(item) }
  }

  left
}

fn is_left_behind(item: Item, evidence: Evidence) -> Bool {
  // A finding doesn't rule out a user. A new launch may have locked a file that has the old number.
  if not item.holders.is_empty() or item.is_held_by_other or evidence.is_hidden { return false }

  // The new launch may yet open a pipe or a blank file, but a socket can't be bound again.
  evidence.finding is :names_nobody(_) | :names_newer(_)
    or (evidence.finding is :unused and item.entry.kind is :socket)
}
