// How much each token's holder may store. Small quotas stand in for the real ones.
import tasks
import server/attachments
import server/scenarios { stored_rows }
import ./helpers {
  Holder, bo, four_wipes, record_in, signed_in, upload, upload_cleared, with_quota,
}

with scenarios

// slow/quota.stet does this at the real quota, of 100,000 files.
test "a holder past the quota of files gets 403, but can repeat a form, and others can upload" {
  with_quota(attachments.Options { max_files_per_owner: 3 }, () => {
    saved = [1, 2, 3].map(n => upload(four_wipes.replace("W1", "X{n}")))
    refused = upload(four_wipes)
    expect refused.status() == 403 and refused.text_at("error") == "over_quota"
    expect stored_rows("uploads").size == 3 and stored_rows("kit_files").size == 3

    again = upload(four_wipes.replace("W1", "X2"))
    expect again.status() == 200 and record_in(again) == record_in(saved[1])
    expect upload(four_wipes, by: bo).status() == 201
  })
}

data Sending { by: Holder, padding: Padding }
type Padding = Int where 0 <= it <= 5  // in hundreds of empty lines, which make another form
type Sendings = List<Sending> where it.size <= 10
type FewFiles = Int where 1 <= it <= 4
type FewBytes = Int where 700 <= it <= 2_000

test "a new form gets 403 just when it's past either of its holder's quotas" (
  sendings: Sendings,
  max_files: FewFiles,
  max_bytes: FewBytes,
) {
  set_time_limit(5m)
  quota = attachments.Options { max_files_per_owner: max_files, max_bytes_per_owner: max_bytes }
  with_quota(quota, () => {
    var kept = List<(Holder, Text)>()
    for sending in sendings {
      file = four_wipes + "\n".repeat(100 * sending.padding)
      reply = upload(file, by: signed_in(sending.by.name))
      own = kept.filter(one => one.0 == sending.by)
      if kept.any(one => one.1 == file) {
        expect reply.status() == 200
      } else if own.size < max_files and own.sum(one => one.1.size) + file.size <= max_bytes {
        expect reply.status() == 201
        kept.push((sending.by, file))
      } else {
        expect reply.status() == 403 and reply.text_at("error") == "over_quota"
      }
    }

    expect stored_rows("uploads").size == kept.size
  })
}

test "of two forms that are sent at once for a holder's last file, one gets 403" {
  with_quota(attachments.Options { max_files_per_owner: 1 }, () => {
    replies = simulate(only: [], () => tasks.map_index(2, i => upload_cleared(["surface.W1=S{i}"])))
    expect replies.map(reply => reply.status()).sorted() == [201, 403]
  })
}
