// Works out a form's results, from its counter file and its fields.
import ./collection
import ./counter_file
import ./survey { WipeResult }
import ./upload_form { UploadForm }

// The claims take what's known of the results into the change that saves them.
pub type Assessment { pub readonly wipes: List<WipeResult> }
  claim @wipes.size > 0 and every wipe in @wipes { wipe.is_sound() }
  claim every wipe in @wipes { (wipe.measure is none) == (@wipes[0].measure is none) }

// `now` is the desk's clock.
pub fn Assessment.of(form: UploadForm, now: Moment) -> Assessment {
  claim if succeeds and counter_file.parse(form.file) returns parsed {
    result.wipes.map(wipe => wipe.id) == parsed.wipes.map(row => Text(row.id))
  }

  file = counter_file.parse(form.file)
  collections = collection.read_all(form.fields, file.wipes)
  Assessment { wipes: survey.assess(file, collections, now) }
}
