// How much a realm cares about each topic.
import ./contract { Topic }

pub type Weight = Int where 1 <= it <= 6

pub data Stakes { weights: [Weight; 6] }

pub fn Stakes.weight(self, topic: Topic) -> Weight { @weights[Int(topic)] }

pub fn Stakes.dearest_first(self) -> List<Topic> { Topic.all.sorted_by(topic => -@weight(topic)) }

pub fn Stakes.distance(self, other: Stakes) -> Int {
  Topic.all.sum(topic => (@weight(topic) - other.weight(topic)).abs())
}

expect Stakes { weights: [2, 6, 1, 4, 5, 3] }.dearest_first()[..3] == [:rain, :moorings, :shadow]
