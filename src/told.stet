// For the `told` command: records that a contact's times were withdrawn by other means.
import ./archive { Archive, Record, load_records, record_of, save_record }
import ./sites { name_key }

// Why a contact can't be taken as told.
pub type NotTold = holds_no_times | unconfirmed(message_id: Text)

// Whether this is the site's record, and the contact with this key certainly holds times by it.
spec fn has_times_for(record: Record, site: Str, key: Str) -> Bool {
  name_key(record.site) == name_key(site) and record.contacts.get(key) is some(:sent(:times(_)))
}

// Records that the contact with this key holds a withdrawal, though none was mailed. Returns the
// site's name as it's recorded.
pub fn mark_told(site: Str, key: Str) -> Text {
  // It changes what one contact holds for one site, and nothing else.
  claim Archive.save_record.calls.size <= 1
  claim before Archive.save_record(saved) {
    last Archive.load_records returned :loaded(records) and any record in records {
      has_times_for(record, site, key)
        and identical(saved, Record { ..record, contacts: saved.contacts })
        and saved.contacts.get(key) == :sent(:withdrawal)
        and every other: Text {
          other == key or saved.contacts.get(other) == record.contacts.get(other)
        }
    }
  }

  claim if succeeds {
    last Archive.save_record(saved) returned :saved and saved.site == result
  }

  // Nobody who holds times is turned down.
  claim if fails NotTold {
    Archive.save_record never called
      and last Archive.load_records returned :loaded(records)
      and every record in records { not has_times_for(record, site, key) }
  }

  var record = record_of(site, load_records())
  match record.contacts.get(key) {
    some(:sent(:times(_))) => {}
    some(:unconfirmed(id, _, _)) => fail NotTold.unconfirmed(id)
    some(:sent(:withdrawal)) | none => fail NotTold.holds_no_times
  }

  record.contacts[key] = :sent(:withdrawal)
  save_record(record)
  record.site
}
