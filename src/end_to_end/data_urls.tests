// Backgrounds and layers that are written inside audit.json. masks.tests has the same for masks.
import codec
import server/scenarios { CommandResult, read_file_bytes, run_command, write_file }
import ../helpers { plain_png, sketch, with_linear_gamma }
import ../main { with_audit }
import ../profile
import ./audits { audit_of, data_url, hi, job, small_jpeg, with_layers }

test "a background or layer inside audit.json only changes what it's called" with scenarios {
  (photo, layer) = (plain_png(sketch(["++##", "##+#"])), plain_png(sketch(["o  o", "  o "])))
  with_audit(with_layers(job, ["layer.png"]), () => {
    write_file("a/layer.png", layer)
    result = run_command("a --out from-file")
    write_file("a/audit.json", with_layers(job.replace("photo.png", data_url(photo)), [
      data_url(layer),
    ]))
    stdout = result.stdout.replace("photo.png", "background 1").replace("-photo-", "-background-1-")
    expect run_command("a --out inline") == CommandResult { exit_code: 1, stdout }
    for kind in ["marked", "fixed"] {
      expect read_file_bytes("inline/1-background-1-{kind}.png") is some(saved)
        and read_file_bytes("from-file/1-photo-{kind}.png") == saved
    }
  })
}

test "a bad picture inside audit.json is called by its place, and isn't printed" with scenarios {
  plain = plain_png(sketch(["++##", "##+#"]))
  not_png = "expected it to begin with data:image/png;base64,"
  (url, why) = each(
    ("data:image/png;base64,iVBOR*w0KGgo", "it isn't valid base64"),
    ("data:image/jpeg;base64,{codec.base64(small_jpeg)}", not_png),
    ("data:photo.png", not_png),
    ("data:linear-gradient(red, blue)", not_png),
    (data_url(small_jpeg), "it isn't a PNG"),
    (data_url(plain[..50]), "it's a damaged PNG: it ends too soon"),
    (data_url(with_linear_gamma(plain)), profile.not_srgb().why),
  )
  (job_text, name) =
    each((job.replace("#111", url), "background 2"), (with_layers(job, ["#0001", url]), "layer 2"))
  with_audit(job_text, () => {
    write_file("a/data:photo.png", plain)
    expect run_command("a") == CommandResult { exit_code: 2, stderr: "legible: {name}: {why}\n" }
  })
}

test "a file whose name begins like a data URL can be named by its folder" with scenarios {
  with_audit(audit_of(["./data:photo.png"], [hi]), () => {
    write_file("a/data:photo.png", plain_png(sketch([".."])))
    expect run_command("a").exit_code == 0
  })
}
