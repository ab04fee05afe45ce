// Why the list keeps up with the entries.
part of review

spec fn is_listed(subject: Subject, decision: Decision) -> Bool {
  if subject is :sound { is_sound_in_doubt(decision) } else { is_in_doubt(decision) }
}

spec fn if_in_doubt(start: Time?, subject: Subject, decision: Decision) -> [Doubt] {
  if is_listed(subject, decision) { [Doubt { start, subject, decision }] } else { [] }
}

spec fn own_doubt(start: Time?, entry: Entry) -> [Doubt] {
  match entry {
    :time(_) => []
    :speech(_, decision) => if_in_doubt(start, :speech, decision)
    :sound(decision) => if_in_doubt(start, :sound, decision)
  }
}

proof fn entry_is_listed(listed: [Doubt], names: [Doubt], entries: [Entry], entry: Entry) {
  spec start = last_time(entries)
  spec longer = listed + names + own_doubt(start, entry)

  require are_all_listed(listed, entries), every doubt in names { doubt.subject is :speaker }
  require if entry is :speech(some(speaker), decision) and not is_silent(decision) {
    has_speaker(listed + names, start, speaker)
  }

  claim are_all_listed(longer, entries + [entry])

  prove longer.filter(doubt => doubt.subject is not :speaker) == doubts_in(entries + [entry])
}

proof fn sounds_are_doubted(entries: [Entry]) {
  claim every entry in entries {
    if entry is :sound(decision) and is_sound_in_doubt(decision) {
      any doubt in doubts_in(entries) { doubt.subject is :sound and doubt.decision == decision }
    }
  }

  if entries.size > 0 { sounds_are_doubted(entries[..entries.size - 1]) }
}

spec fn keeps_mentions(before: Passage, after: Passage) -> Bool {
  every finding: Finding {
    if mentions(before, finding) { mentions(after, finding) }
  }
}
