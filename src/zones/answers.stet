// What a zone's name server says about one name at one time.
part of zones

// Returns the record that answers for `name` at `time`.
pub fn Zone.answering(self, name: Name, time: Moment) -> Record? {
  claim if @is_sound() { result == @reply(name, time) }

  proof nodes_show_what_exists(self)
  if @nodes.get(name) is some(node) and node.exists_at(time) { return node.record.at(time) }

  ancestors = name.ancestors()
  for done, ancestor in ancestors {
    invariant if @is_sound() {
      @reply(name, time)
        == @wildcard_reply(if done == 0 { name } else { ancestors[done - 1] }, time)
    }

    if @nodes.get(ancestor) is some(node) and node.exists_at(time) {
      return (try @nodes.get(try ancestor.wildcard())).record.at(time)
    }
  }

  none
}
