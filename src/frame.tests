// The program reads samples a field at a time, but tests are easier to follow with whole ones.
pub fn list_of(samples: Samples) -> List<Sample> {
  List.filled_by(samples.count(), n => samples.at(n))
}
