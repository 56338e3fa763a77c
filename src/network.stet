// The simulated network, which delays, reorders, loses and duplicates messages.
import random { Rng }
import ./protocol { Message }

pub type Percent = F64 where 0 <= it <= 100, "must be a percentage from 0 to 100"

pub data Config {
  latency: Duration,
  token_loss: Percent = 0,
  token_duplicates: Percent = 0,
  job_loss: Percent = 0,
}

pub fn longest_delay(latency: Duration) -> Duration { latency + latency / 2 }

// Whether a message arrives, and how long each copy takes.
pub type Trip = lost | once(delay: Duration) | twice(delay: Duration, second_delay: Duration)

pub type Network { config: Config, rng: Rng }

pub fn Network.new(config: Config, rng: Rng) -> Network { Network { config, rng } }

pub fn Network.carry(edit self, message: Message) -> Trip {
  // The protocol relies on this.
  claim if message.job() is not none { result is not :twice(_, _) }

  is_about_tokens = message is :to_dispatcher(_, :volunteer(_) | :borrow(_, _) | :lend(_))
  loss = if is_about_tokens { @config.token_loss } else { @config.job_loss }
  if @happens(loss) { return :lost }
  if is_about_tokens and @happens(@config.token_duplicates) { return :twice(@delay(), @delay()) }
  :once(@delay())
}

fn Network.happens(edit self, percent: Percent) -> Bool { @rng.chance(percent / 100) }

fn Network.delay(edit self) -> Duration {
  jitter = (longest_delay(@config.latency) - @config.latency).micros()
  @config.latency + 1us * @rng.between(-jitter, jitter)
}
