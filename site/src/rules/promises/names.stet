// Members, tools and a copy's pieces can each be told apart by name.
part of promises

// A name mustn't be blank, or read like another record's. Older records may have two that do, so
// one that's left as it is needn't differ.
spec fn may_name_member(records: Records, own: MemberId?, name: Str) -> Bool {
  is_kept = own is some(known) and records.members.get(known)?.name == name
  not name.is_blank() and every id, member in records.members {
    is_kept or own == id or not read_alike(member.name, name)
  }
}

spec fn may_name_kind(records: Records, own: KindId?, name: Str) -> Bool {
  is_kept = own is some(known) and records.kinds.get(known)?.details.name == name
  not name.is_blank() and every id, kind in records.kinds {
    is_kept or own == id or not read_alike(kind.details.name, name)
  }
}

// Whether they have the same words, apart from capitals.
pub spec fn read_alike(a: Str, b: Str) -> Bool {
  opaque
  (first, second) = (unicode.words(a), unicode.words(b))
  first.size == second.size
    and every i in 0..first.size { name_key(first[i]) == name_key(second[i]) }
}

// Two members, or two tools, have names that read alike only if both had those names before.
pub spec fn has_no_new_namesakes(before: Records, after: Records) -> Bool {
  (every a, first in after.members {
    every b, second in after.members {
      if a != b and read_alike(first.name, second.name) {
        before.members.get(a)?.name == first.name and before.members.get(b)?.name == second.name
      }
    }
  })
    and every a, first in after.kinds {
      every b, second in after.kinds {
        if a != b and read_alike(first.details.name, second.details.name) {
          before.kinds.get(a)?.details.name == first.details.name
            and before.kinds.get(b)?.details.name == second.details.name
        }
      }
    }
}

pub spec fn are_new_names(listed: [Text], names: [Text]) -> Bool {
  every i, name in names {
    every other in listed { name_key(other) != name_key(name) }
      and every earlier in 0..i { name_key(names[earlier]) != name_key(name) }
  }
}
