// What a checkpoint holds. That's only what can't be worked out again, so the schedules are rebuilt
// from it. formats.stet says which fields an older one lacks, and what stands in for them.

part of windows

// All of a Windows but its two functions. It can be written as JSON or bytes if K and Acc can.
pub data Checkpoint<K: Owned + Copy, Acc: Owned + Copy> {
  options: Options,

  // The options as they were saved, which show `restore` what has been changed.
  saved_with: Options? = none,
  watermark: Watermark,

  // How far the cutoff is behind the watermark. It isn't saved as a time, since a long lateness
  // puts it before the first Moment.
  cutoff_lag: Lateness? = none,

  // The last time that was given to `advance_clock`.
  clock: Moment? = none,

  // The number of that time's period, which only an older checkpoint has.
  period: Int? = none,

  // In the order that they give their outputs.
  keys: List<SavedKey<K, Acc>>,

  // The outputs that hadn't been taken.
  outputs: List<Output<K, Acc>>,

  // The open sources, oldest first.
  sources: List<SavedSource> = [],
}

pub Checkpoint<K: Json + Owned + Copy, Acc: Json + Owned + Copy> is Json { is_saved = true }
pub Checkpoint<K: Bytes<For> + Owned + Copy, Acc: Bytes<For> + Owned + Copy> is Bytes

// Each list is in order of time.
pub data SavedKey<K: Owned + Copy, Acc: Owned + Copy> {
  key: K,
  slices: List<SavedSlice<Acc>>,
  standing: List<Result<K, Acc>>,
  unreported: List<Unreported>,
}

// The events in a session, or between two neighboring bounds of tumbling or hopping windows.
pub data SavedSlice<Acc: Owned + Copy> { span: Window, count: Count, value: Acc }

// How many events the window with this start has had since its last result.
pub data Unreported { start: Moment, count: Count }

pub data SavedSource { name: Text, progress: Moment?, timeout: Length?, silence: Silence }
