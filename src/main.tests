// How the server starts and stops. The other scenes are in scenes/.
import runtime
import tasks
import server/scenarios { checkpoint, power_loss, send_sigterm, set_disk_fault, start, wait }
import ./scenes/helpers {
  boot, fail_lab, hang, image_for, send, with_sample_catalog, withdrawal_line,
}

with scenarios

test "a SIGHUP while the server is still opening its data doesn't end it" {
  with_sample_catalog(() => {
    send_sigterm()
    set_disk_fault(:slow(1s))
    server = scenarios.start_command("--listen 127.0.0.1:8090 --catalog catalog.json --data data")
    wait(100ms)
    expect server.stdout() == ""
    server.signal(:hup)

    set_disk_fault(:ok)
    expect server.wait_for_exit(10s) is none
    expect boot("a", "s1") == "OFFER s1 desktop-12 quiet"
  })
}

test "a server that starts on a full disk still knows which components are typical" {
  with_sample_catalog(() => {
    fail_lab()
    hang(["d1", "d2"], "gpu:bad board:d")
    power_loss()
    set_disk_fault(:full)
    start([])
    expect withdrawal_line("cpu:x86-64").ends_with(" machine=a3 with=gpu:bad")

    expect send("BOOT n1 s1 unknown 4096 cpu:x86-64 gpu:bad") == "LATER s1"

    set_disk_fault(:ok)
    wait(1m)  // A store that opened on a full disk only tries it again after a while.
    expect image_for("n1", "s1", "gpu:bad") == "desktop-11"
  })
}

test "a server that starts short of memory answers repeats, and new startups once there's room" {
  with_sample_catalog(() => {
    fail_lab()
    power_loss()
    runtime.simulate_memory_shortage(true)
    start([])
    expect withdrawal_line("cpu:x86-64").ends_with(" machine=a3 with=board:a with=gpu:bad")
    expect image_for("a1", "s3", "gpu:bad board:a") == "desktop-11"
    expect send("BOOT n1 s1 unknown 4096 cpu:x86-64 gpu:bad board:a") == "LATER s1"

    runtime.simulate_memory_shortage(false)
    wait(1s)
    replies = tasks.map(["n1", "n2", "n3"], id => {
      send("BOOT {id} s1 unknown 4096 cpu:x86-64 gpu:bad board:a", socket: id)
    })

    expect replies.all(reply => reply == "OFFER s1 desktop-11")
  })
}

test "a shutdown answers a request that's being saved" {
  with_sample_catalog(() => {
    set_disk_fault(:slow(1s))
    (reply, _) = tasks.all(
      () => boot("a", "s1"),
      () => {
        wait(100ms)
        send_sigterm()
      },
    )
    expect reply == "OFFER s1 desktop-12 quiet"
  })
}

test "an idle server shuts down at once" {
  with_sample_catalog(() => {
    since = checkpoint()
    send_sigterm()
    expect since.exit_codes() == [0] and checkpoint().at - since.at < 1000
  })
}
