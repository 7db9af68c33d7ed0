// Paces datagrams from flows that share a tunnel.

pub module

must be proved

import ./config
import ./rate

pub type Rate = config.Rate
pub type Burst = config.Burst
pub type TunnelConfig = config.TunnelConfig
pub type ConfigError = config.ConfigError
pub type Report = rate.Report
