import ../rules/basics { KindId, MemberId }
import ../rules/words
import ../state

pub view MemberLink(id: MemberId) {
  <a href="/members/{Int(id)}">{words.name(state.records, id)}</a>
}

pub view KindLink(id: KindId, children: view()) {
  <a class="title-link" href="/tools/{Int(id)}">children()</a>
}
