import cli

// Reconciles a storage catalog with its nodes' disk listings.
data Options {}

Options is cli.Cli

fn main() -> u8 {
  _ = cli.read<Options>("reconcile") catch e { return cli.report(e) }
  0
}
