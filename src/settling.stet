// For the `settle` command: records what became of an unconfirmed message.
import ./archive { Archive, Content, load_records, save_record }

// A message that was in doubt: its site, and what it says.
pub data Settled { site: Text, content: Content }

// Records whether an unconfirmed message arrived. Returns none if there's none with this id.
pub fn settle(message_id: Str, arrived: Bool) -> Settled? {
  claim before Archive.save_record(saved) {
    last Archive.load_records returned :loaded(records) and any record in records {
      saved.is_settled(record, message_id, arrived)
        and any _, status in record.contacts { status.is_unconfirmed(message_id) }
    }
  }

  claim if succeeds { (result is not none) == Archive.save_record returned :saved }

  // It returns the very message that has this id.
  claim if succeeds and result is some(settled) {
    last Archive.load_records returned :loaded(records) and any record in records {
      record.site == settled.site and any _, status in record.contacts {
        status is :unconfirmed(id, content, _) and id == message_id and content == settled.content
      }
    }
  }

  // It finds the message if it's unconfirmed for any contact.
  claim if succeeds and result is none {
    last Archive.load_records returned :loaded(records) and every record in records {
      every _, status in record.contacts { not status.is_unconfirmed(message_id) }
    }
  }

  for _, saved in load_records() {
    content = saved.content_of(message_id) else continue
    var record = copy saved
    record.settle(message_id, arrived)
    save_record(record)
    return Settled { site: record.site, content }
  }

  none
}
