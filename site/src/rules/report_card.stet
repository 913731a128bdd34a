// The best result in each lesson, which is kept from one visit to the next.
import json { Json }
import ./lessons { Topic }
import ./round { Stars }

// Lessons are saved by name, so that they can be reordered or added to.
pub type ReportCard { best: Map<Text, Stars> = Map() }
pub ReportCard is Json

pub fn ReportCard.new() -> ReportCard { ReportCard {} }

// This is 0 for a lesson that hasn't been won.
pub fn ReportCard.stars(self, topic: Topic) -> Int { @best.get(topic.name) else 0 }

pub fn ReportCard.record(edit self, topic: Topic, stars: Stars) {
  claim @stars(topic) == max(stars, old @stars(topic))
  claim every other: Topic { other == topic or @stars(other) == (old self).stars(other) }

  if stars > @stars(topic) { @best[topic.name] = stars }
}

pub fn ReportCard.total(self) -> Int { Topic.all.sum(topic => @stars(topic)) }

pub fn ReportCard.first_unwon(self) -> Topic? { Topic.all.first_where(topic => @stars(topic) == 0) }
