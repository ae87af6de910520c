// The noisemap command. It exits with 1 for a mistake in the study or its grids, or for too many
// packages, with 2 for a wrong command line, and with 3 if its output couldn't be written.
import cli
import file_changes { PendingFile }
import io
import sockets
import system
import ./bands { Limit }
import ./choosing
import ./loading
import ./maps
import ./mistakes { BadInput, BadOption }
import ./packages { Offer, Terms }
import ./proposals { Cost, Proposal }
import ./ranking
import ./report
import ./study { Study }
import ./study_files

// A file only replaces another while signals are caught, so none can end the run between two maps.
claim before PendingFile.commit(_) inside sockets.until_signal { true }
claim before PendingFile.commit_unsynced(_) inside sockets.until_signal { true }

// Adds road, rail and aircraft noise into one daily exposure map. A study is a folder that has a
// study.json and the grids that it names.
data Options { command: Command }

type Command =
  | map(study: cli.File, MapOptions)  // write the maps, and count the residents in each noise band
  | rank(study: cli.File, RankOptions)  // rank the proposals by the residents that they help
  | choose(study: cli.File, ChooseOptions)  // choose the best package of proposals within a budget

data MapOptions {
  out: cli.File,          // the folder to write the maps in
  proposals: List<Text>,  // map the city as it would be after all of these proposals
}

data RankOptions {
  below: Limit,  // the daily level to bring residents below
}

data ChooseOptions {
  below: Limit,          // the daily level to bring residents below
  budget: Cost,          // the most that the package may cost
  required: List<Text>,  // a proposal that the package must have
  barred: List<Text>,    // a proposal that it mustn't have
}

Options is cli.Cli { command as "COMMAND" }
MapOptions is cli.Cli { out as "-o --out FOLDER", proposals as "--proposal NAME" }
RankOptions is cli.Cli { below as "--below DB" }

ChooseOptions is cli.Cli {
  below as "--below DB",
  budget as "--budget AMOUNT",
  required as "--with NAME",
  barred as "--without NAME"
}

// Where the named proposals are in the study, in its order and once each.
fn positions_of(plan: Study, names: [Text]) -> List<Size> {
  var positions = List<Size>()
  for name in names {
    at = plan.proposals.find_where(proposal => proposal.name == name)
      else fail BadOption { message: "the study has no proposal named \"{name}\"" }
    positions.push_unique(at)
  }

  positions.sorted()
}

fn refuse_alternatives(proposals: [Proposal]) {
  for at, proposal in proposals {
    group = proposal.group else continue
    if proposals[..at].first_where(earlier => earlier.group == group) is some(other) {
      fail BadOption {
        message: "\"{other.name}\" and \"{proposal.name}\" are alternatives, in the group \"{group}\"",
      }
    }
  }
}

fn map(folder: Path, options: MapOptions) {
  // Nothing is saved but the maps, and only in a folder that was checked against the studies.
  claim before maps.save_all(target, _, _) {
    study_files.refuse_to_overwrite_inputs(folder: folder, out: target) returned _
  }

  claim never uses files except [files.read, maps.save_all]

  plan = study_files.read_study(folder)
  proposals = positions_of(plan, options.proposals).map(at => plan.proposals[at])
  refuse_alternatives(proposals)

  out = options.out.path()
  study_files.refuse_to_overwrite_inputs(folder, plan, out)
  names = proposals.map(proposal => proposal.name).join(" + ")
  title = if proposals.is_empty() { "Daily noise" } else { "Daily noise after: {names}" }
  measures = proposals.flat_map(proposal => proposal.measures)
  request = maps.Request { title, measures, edges: plan.bands_db }
  counted =
    loading.with_layers(folder, plan, proposals, layers => { maps.save_all(out, layers, request) })

  io.write_stdout(report.band_table(counted))
}

fn read_study_with_proposals(folder: Path, purpose: Str) -> Study {
  plan = study_files.read_study(folder)
  if plan.proposals.is_empty() {
    fail BadInput { message: "{study.file_name}: it has no proposals to {purpose}" }
  }

  plan
}

fn rank(folder: Path, limit: Limit) {
  plan = read_study_with_proposals(folder, "rank")
  compared = loading.with_layers(folder, plan, plan.proposals, layers => {
    ranking.count(layers, plan.proposals, limit)
  })

  io.write_stdout(report.ranking_table(compared))
}

// The proposals that aren't `--without`, and what a package of them has to meet.
fn terms_for(plan: Study, options: ChooseOptions) -> (List<Proposal>, Terms) {
  claim if succeeds {
    (offered, terms) = result
    offered == plan.proposals.filter(proposal => not options.barred.has(proposal.name))
      and terms.budget == options.budget
      and terms.offers.size == offered.size
      and every at, offer in terms.offers {
        offered[at].cost == offer.cost
          and offered[at].group == offer.group
          and options.required.has(offered[at].name) == offer.is_required
      }
  }

  (required, barred) = (positions_of(plan, options.required), positions_of(plan, options.barred))
  if required.first_where(at => barred.has(at)) is some(both) {
    fail BadOption { message: "\"{plan.proposals[both].name}\" is both --with and --without" }
  }

  refuse_alternatives(required.map(at => plan.proposals[at]))
  proposals = plan.proposals.filter(proposal => not options.barred.has(proposal.name))
  offers = proposals.map(proposal => {
    cost = proposal.cost else fail BadInput {
      message: "{study.file_name}: the proposal \"{proposal.name}\" has no cost",
    }

    Offer { cost, group: proposal.group, is_required: options.required.has(proposal.name) }
  })

  if offers.filter(offer => offer.is_required).sum(offer => offer.cost) > options.budget {
    fail BadOption { message: "the --with proposals cost more than the budget" }
  }

  (proposals, Terms { offers, budget: options.budget })
}

fn choose(folder: Path, options: ChooseOptions) {
  plan = read_study_with_proposals(folder, "choose from")
  (proposals, terms) = terms_for(plan, options)
  allowed = packages.list_allowed(terms) catch packages.TooMany(_) {
    fail BadInput {
      message: "more than {packages.max_packages.with_commas()} packages are allowed: "
        + "try a lower budget, --with or --without",
    }
  }

  decision = loading.with_layers(folder, plan, proposals, layers => {
    choosing.choose(layers, proposals, allowed, options.below)
  })

  io.write_stdout(report.package_table(decision, options.budget))
}

fn run(command: Command) {
  // It prints only tables of a whole city's counts.
  claim before io.write_stdout(printed) {
    (any report.band_table(_) returned text { text == printed })
      or (any report.ranking_table(_) returned text { text == printed })
      or (any report.package_table(_, _) returned text { text == printed })
  }

  match command {
    :map(folder, options) => map(folder.path(), options)
    :rank(folder, options) => rank(folder.path(), options.below)
    :choose(folder, options) => choose(folder.path(), options)
  }
}

fn main() -> u8 {
  options = cli.read<Options>("noisemap") catch e { return cli.report(e) }
  run(options.command) catch e {
    return match e {
      BadInput(bad) => io.report(1, "noisemap: {system.unquoted_line(bad.message)}")
      BadOption(bad) => io.report(2, "noisemap: {system.unquoted_line(bad.message)}")
      io.Error(error) => io.report(3, "noisemap: the output is incomplete: {error}")
    }
  }

  0
}
