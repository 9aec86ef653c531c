// Why leaving a reading out gets rid of its noise.
part of rises

// However wrong the reading that's left out is, it makes no difference.
pub proof fn noise_is_ignored(clean: Trace, noisy: Trace, place: Place, at: Int) {
  require clean.size == noisy.size, every i in 0..clean.size { i == at or clean[i] == noisy[i] }
  claim temperature_without(noisy, place, at) == temperature_without(clean, place, at)
}
