// Reading and saving the ledger. What it holds is in ledgers.stet.
part of store

fn Store.list_ledgers(self) -> List<ImportId> { numbers_after("ledger.", io.list_names(@root)) }

// Earlier versions kept no ledger, and one that's damaged is started afresh like theirs.
pub fn Store.read_ledger(self) -> Ledger {
  claim never uses files except [files.read]

  loop {
    number = @list_ledgers().max() else return Ledger.new()
    ledger = bytes.try_decode<Ledger>(read_record(@ledger_path(number))) catch Damaged(_) { none }
    if ledger is some(intact) { return intact }

    // Another command may just have replaced it.
    if @list_ledgers().max() == number { return Ledger.new() }
  }
}

// It's only saved if it changes.
pub fn Turn.update_ledger(self, change: fn(edit Ledger)) {
  claim never uses files except [files.read, Turn.save_ledger, Turn.remove_old_ledgers]

  ledger = @store.read_ledger()
  var changed = copy ledger
  change(edit changed)
  if changed != ledger { @save_ledger(changed) }
  @remove_old_ledgers()
}

fn Turn.save_ledger(self, ledger: Ledger) {
  claim before io.save(path, file, is_durable) {
    is_durable
      and sealed.is_record_of(file, ledger)
      and any number: Int { path == @store.ledger_path(number) }
  }

  claim if succeeds { io.save returned _ }
  claim never uses files except [files.read, io.save]

  number = (@store.list_ledgers().max() else 0) + 1
  io.save(@store.ledger_path(number), sealed.seal(bytes.encode(ledger)))
}

fn Turn.remove_old_ledgers(self) {
  claim before io.remove(path, _) {
    any number: Int { path == @store.ledger_path(number) }
  }

  claim never uses files except [files.read, io.remove]

  numbers = @store.list_ledgers()
  newest = numbers.max()
  for number in numbers {
    if number != newest { io.remove(@store.ledger_path(number)) }
  }
}
