// The `settle` command, which records what became of an unconfirmed message.
import ./archive { Archive, Told, load_records, save_record }

// A message that was in doubt: its site, and what it says.
pub data Settled { site: Text, told: Told }

// Records whether an unconfirmed message arrived. Returns none if no contact is waiting on it.
pub fn settle(message_id: Str, arrived: Bool) -> Settled? {
  claim before Archive.save_record(saved) {
    last Archive.load_records returned :loaded(records) and any record in records {
      saved.is_settled(record, message_id, arrived)
        and any _, status in record.contacts { status.awaits(message_id) }
    }
  }

  claim if succeeds { (result is not none) == Archive.save_record returned :saved }

  // It returns the very message that has this id.
  claim if succeeds and result is some(settled) {
    last Archive.load_records returned :loaded(records) and any record in records {
      record.site == settled.site and any _, status in record.contacts {
        status is :unconfirmed(id, told, _) and id == message_id and told == settled.told
      }
    }
  }

  // It finds the message if any contact is waiting on it.
  claim if succeeds and result is none {
    last Archive.load_records returned :loaded(records) and every record in records {
      every _, status in record.contacts { not status.awaits(message_id) }
    }
  }

  for _, saved in load_records() {
    told = saved.told_by(message_id) else continue
    var record = copy saved
    record.settle(message_id, arrived)
    save_record(record)
    return Settled { site: record.site, told }
  }

  none
}
