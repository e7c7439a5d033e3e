// When a tag is free, and which one a newcomer gets. A tag is taken while its animal is on the
// plain, and is then retired for the rest of that beat and 60 more, so that nobody orders a chase
// of an animal that they haven't seen. Only this file uses `last_tag` and `retired`.
part of savanna

const short_tags = 99
const beats_retired = 60

// The latest beat in which an animal is known to have had this tag.
pub spec fn Savanna.last_use(self, tag: Tag) -> Int? {
  if @has(tag) { @beats } else { @retired.get(tag) }
}

fn Savanna.is_free(self, tag: Tag) -> Bool { not @retired.has(tag) and not @has(tag) }

fn Savanna.take_tag(edit self) -> Tag {
  @last_tag = @next_free_tag()
  @last_tag
}

// Tags are kept short to type, and taken in turn so that one is reused as late as it can be.
fn Savanna.next_free_tag(self) -> Tag {
  claim @last_use(result) is none

  for ahead in 0..short_tags {
    tag = (@last_tag + ahead) % short_tags + 1
    if @is_free(tag) { return tag }
  }

  var tag = short_tags + 1
  while not @is_free(tag) { tag += 1 }
  tag
}

// Call this just before the animal leaves.
fn Savanna.retire_tag(edit self, tag: Tag) {
  proved require @has(tag)

  @retired[tag] = @beats
}

fn Savanna.free_old_tags(edit self) {
  @retired.retain((_, left_in) => @beats - left_in <= beats_retired)
}
