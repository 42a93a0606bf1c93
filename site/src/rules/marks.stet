// The articles on which the player stands firm.
import json { Json }
import ./contract { Topic }

const max_marks = 2

pub type Marks { is_firm: [Bool; 6] }
  claim @is_firm.count(it => it) <= 2

pub Marks is Json

pub const no_marks = Marks { is_firm: [false; 6] }

pub fn Marks.has(self, topic: Topic) -> Bool { @is_firm[Int(topic)] }

pub fn Marks.topics(self) -> List<Topic> { Topic.all.filter(topic => @has(topic)) }

pub fn Marks.unmarked(self) -> List<Topic> { Topic.all.filter(topic => not @has(topic)) }

pub fn Marks.can_mark(self, topic: Topic) -> Bool {
  claim result == (Topic.all.count(other => other != topic and @has(other)) < 2)

  @has(topic) or @is_firm.count(it => it) < max_marks
}

// Marks or releases one article. A third mark is refused.
pub fn Marks.set(edit self, topic: Topic, is_firm: Bool) {
  claim @has(topic) == (is_firm and old @can_mark(topic))
  claim every other: Topic { other == topic or @has(other) == old @has(other) }

  if @can_mark(topic) { @is_firm[Int(topic)] = is_firm }
}

test "a third article can be marked only once another is released" {
  var marks = no_marks
  for topic in [Topic.shadow, Topic.altitude, Topic.rain] { marks.set(topic, true) }
  expect marks.topics() == [:altitude, :shadow]
  marks.set(:shadow, false)
  marks.set(:rain, true)
  expect marks.topics() == [:altitude, :rain]
}
