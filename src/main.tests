// The tests in end_to_end/ run the real main in one of these two ways, on a simulated network, disk
// and clock. The other helpers that they share are in end_to_end/helpers/.
import server/scenarios { peer_address, set_peer_deadline }
import ./samples

// Runs the story on a machine that has the settings for both fake services.
pub fn with_services(story: fn()) {
  settings: [Str] = [
    "TEXT_URL={peer_address("text")}",
    "TEXT_TOKEN=text-token",
    "VOICE_URL={peer_address("voice")}",
    "VOICE_TOKEN=voice-token",
  ]
  for service in ["text", "voice"] { set_peer_deadline(service, 10s) }
  scenarios.run(main, autostart: false, settings: settings, files: sample_files(), story)
}

// Runs it on one that has no such settings, which only the commands that send should need.
pub fn without_services(story: fn()) {
  scenarios.run(main, autostart: false, files: sample_files(), story)
}

fn sample_files() -> List<(Str, [u8])> {
  [("notice", "School closes at noon.\n"), ("roster", samples.roster_json)]
}
