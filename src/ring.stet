// The simulated ring. It serves entries in the order that they were posted, and injects a fault
// into each as it's told to. Time is counted in ticks.
import ./format { Completion, Entry, Tag, Write }
import ./storage { Storage, has_added }

pub const slot_count = 4

// What becomes of an entry's completion.
pub type Delivery =
  | prompt
  | delayed(ticks: u8)
  | dropped
  // It's held until another completion has been reaped.
  | reordered

// What goes wrong with one entry.
pub data Fault {
  // A write stores at most this many bytes. It makes no difference to a query.
  cut: Size? = none,
  delivery: Delivery = :prompt,
  // After this entry, the ring serves nothing for so many ticks.
  stall: u8 = 0,
}

pub const no_fault = Fault {}

data Outgoing { completion: Completion, due: Int }

pub type Ring {
  // Every entry so far. Entry n sits in slot n % slot_count until `head` has passed it.
  pub readonly posted: List<Entry> = [],
  pub readonly head: Size = 0,
  pub readonly storage: Storage = Storage.new(),
  pub readonly resumes_at: Int = 0,
  // The completion of each write that was served, for answering queries.
  pub readonly results: List<Completion> = [],
  outgoing: List<Outgoing> = [],
  // Reordered completions, which come out last first.
  held: List<Completion> = [],
}
  // No entry is overwritten before it has been served.
  claim @head <= @posted.size <= @head + slot_count
  claim every completion in @results { fits_a_write(@posted, completion) }
  claim every waiting in @outgoing { fits_a_write(@posted, waiting.completion) }
  claim every completion in @held { fits_a_write(@posted, completion) }
  // No served write is forgotten, so a query about one always gets its count.
  claim every number in 0..@head {
    if @posted[number] is :write(write) { @results.any(each => each.tag == write.tag) }
  }
  claim if queries_follow_writes(@posted) {
    every waiting in @outgoing { @results.has(waiting.completion) }
  }
  claim if queries_follow_writes(@posted) {
    every completion in @held { @results.has(completion) }
  }

// The completion reports no more bytes than were submitted under its tag.
pub spec fn fits_a_write(posted: [Entry], completion: Completion) -> Bool {
  completion.count == 0 or any entry in posted {
    entry is :write(write) and write.tag == completion.tag and completion.count <= write.bytes.size
  }
}

// The client has asked only about writes that it had already posted.
pub spec fn queries_follow_writes(posted: [Entry]) -> Bool {
  every number, entry in posted {
    if entry is :query(tag) {
      any earlier in 0..number { posted[earlier] is :write(write) and write.tag == tag }
    }
  }
}

pub fn Ring.new() -> Ring { Ring {} }

pub fn Ring.has_room(self) -> Bool { @posted.size - @head < slot_count }

pub fn Ring.post(edit self, take entry: Entry) {
  require @has_room()
  claim @posted == old @posted + [old entry]

  @posted.push(entry)
}

// Returns the entry that's waiting in this slot.
pub fn Ring.entry_in(self, slot: Size) -> Entry? {
  require slot < slot_count

  @posted.get(@head + (slot - @head).floor_mod(slot_count))
}

pub fn Ring.is_stalled(self, now: Int) -> Bool { now < @resumes_at }

pub fn Ring.can_serve(self, now: Int) -> Bool { @head < @posted.size and not @is_stalled(now) }

// Serves the oldest entry, and returns its completion, which only `reap` hands to the client.
pub fn Ring.serve(edit self, now: Int, fault: Fault) -> Completion {
  require @can_serve(now)
  claim @posted == old @posted and @head == old @head + 1
  claim result.tag == @posted[@head - 1].tag()

  // A write stores just the bytes that it reports, and that's all of them unless it's cut short.
  claim if @posted[@head - 1] is :write(write) {
    result.count <= write.bytes.size
      and (result.count == write.bytes.size or fault.cut == result.count)
      and has_added(old @storage, @storage, write.offset, write.bytes[..result.count])
      and @results == old @results + [result]
  }

  // A query stores nothing, and its answer is the completion of the write that it asks about.
  claim if @posted[@head - 1] is :query(_) {
    identical(@storage, old @storage)
      and @results == old @results
      and if queries_follow_writes(@posted) { @results.has(result) }
  }

  completion = match @posted[@head] {
    :write(write) => {
      count = min(write.bytes.size, fault.cut else write.bytes.size)
      @storage.store(write.offset, write.bytes[..count])
      @results.push(Completion { tag: write.tag, count })
      Completion { tag: write.tag, count }
    }
    // A write that was never posted has stored nothing.
    :query(tag) => @results.last_where(each => each.tag == tag) else Completion { tag, count: 0 }
  }

  match fault.delivery {
    :prompt => @outgoing.push(Outgoing { completion, due: now })
    :delayed(ticks) => @outgoing.push(Outgoing { completion, due: now + ticks })
    :dropped => {}
    :reordered => @held.push(completion)
  }

  @head += 1
  if fault.stall > 0 { @resumes_at = now + 1 + fault.stall }
  completion
}

// Takes the next completion that's ready for the client.
pub fn Ring.reap(edit self, now: Int) -> Completion? {
  // No completion reports more bytes than were submitted.
  claim if result is some(completion) { fits_a_write(@posted, completion) }

  // However late it comes, and even as a query's answer, it's what a served write stored.
  claim if result is some(completion) and queries_follow_writes(@posted) {
    @results.has(completion)
  }

  index = try @outgoing.find_where(waiting => waiting.due <= now)
  completion = @outgoing.remove(index).completion
  if @held.pop() is some(overtaken) { @outgoing.push(Outgoing { completion: overtaken, due: now }) }
  completion
}

// Returns the completions that are delayed or reordered, or just haven't been reaped yet.
pub fn Ring.undelivered(self) -> List<Completion> {
  @outgoing.map(waiting => waiting.completion) + @held
}

// Nothing more will happen unless an entry is posted.
pub fn Ring.is_idle(self) -> Bool { @head == @posted.size and @outgoing.is_empty() }

// Serving an entry or reaping a completion makes this smaller.
pub spec fn Ring.moves_left(self) -> Int {
  2 * (@posted.size - @head) + @outgoing.size + @held.size
}

// When one of the completions that are on their way will be ready.
pub spec fn Ring.some_due_time(self) -> Int? { @outgoing.first()?.due }
