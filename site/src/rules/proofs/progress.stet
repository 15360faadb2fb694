// Why more progress is never less distance, nor less time.
part of dog

proof fn lengths_keep_order(track: Track, earlier: Int, later: Int) {
  require 0 <= earlier <= later <= track.steps.size
  claim 0 <= track.length_before(earlier) <= track.length_before(later)

  if earlier < later { lengths_keep_order(track, earlier, later - 1) }
}

proof fn milestone_is_before_the_next(dog: Dog, number: Int) {
  require number >= 0
  claim 0
    <= dog.milestone(number)
    <= dog.milestone(number + 1)
    <= dog.track.length_before(dog.track.steps.size)

  (track, passages) = (dog.track, dog.track.passages)

  if 0 < number <= passages.size {
    last = passages[number - 1]
    lengths_keep_order(track, last.enter, last.leave + 1)
  }
}

proof fn milestones_keep_order(dog: Dog, earlier: Int, later: Int) {
  require 0 <= earlier <= later
  claim dog.milestone(earlier) <= dog.milestone(later)

  if earlier < later {
    milestones_keep_order(dog, earlier, later - 1)
    milestone_is_before_the_next(dog, later - 1)
  }
}

proof fn distance_is_between_milestones(dog: Dog, progress: Size) {
  claim 0
    <= dog.milestone(progress / 100)
    <= dog.length_to_progress(progress)
    <= dog.milestone(progress / 100 + 1)
    <= dog.track.length_before(dog.track.steps.size)

  milestone_is_before_the_next(dog, progress / 100)
}

pub proof fn distances_keep_order(dog: Dog, earlier: Size, later: Size) {
  require earlier <= later
  claim 0
    <= dog.length_to_progress(earlier)
    <= dog.length_to_progress(later)
    <= dog.track.length_before(dog.track.steps.size)

  // The earlier one is short of its next milestone, and the later one is past its last.
  distance_is_between_milestones(dog, earlier)
  if earlier / 100 < later / 100 { milestones_keep_order(dog, earlier / 100 + 1, later / 100) }
}
