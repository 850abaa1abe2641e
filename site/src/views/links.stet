// The addresses of members and tools, and links to them.
import ../rules/basics { KindId, MemberId }
import ../rules/words
import ../state

pub fn to_member(id: MemberId) -> Href { "/members/{Int(id)}" }
pub fn to_kind(id: KindId) -> Href { "/tools/{Int(id)}" }

pub view MemberLink(id: MemberId) {
  <a href={to_member(id)}>{words.name(state.records, id)}</a>
}

pub view KindLink(id: KindId, children: view()) {
  <a class="title-link" href={to_kind(id)}>children()</a>
}
