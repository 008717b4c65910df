// What a caller gives to `Network`, and the reasons for which it can be refused.

import ../minplus { Curve }
import ./lines { is_one_line, on_one_line }

pub data Stage { name: Text, service: Curve }

// `arrivals` is the flow's curve at its source, and `route` names the stages that it takes in turn.
// If it names an `original`, it's a copy of that flow, and needs no curve. It can't have another.
pub data Flow { name: Text, arrivals: Curve?, route: List<Text>, original: Text? = none }

// A flow that's sent as one with its original, and copied where their routes part. It has the
// original's curve, and has to begin at the same stage.
pub fn Flow.copy_of(original: Str, name: Str, route: [Text]) -> Flow {
  claim result.name == name and result.route == route
  claim result.original == original and result.arrivals is none

  Flow { name, arrivals: none, route, original }
}

// The name of the flow that's sent: this one, or else its original.
pub fn Flow.source(self) -> Str { @original else @name }

// Why some stages and flows don't make a network.
pub type InvalidNetwork =
  | repeated_stage(Text)
  | repeated_flow(Text)
  | empty_route(Text)
  | unknown_stage(UnknownStage)
  | loop_through(Text)
  | unknown_original(Text)
  | copy_of_copy(Text)
  | begins_elsewhere(Text)
  | no_curve(Text)
  | other_curve(Text)

pub data UnknownStage { flow: Text, stage: Text }

InvalidNetwork is Shown {
  fn text(self) -> Text {
    claim is_one_line(result)

    sentence = match self {
      :repeated_stage(name) => "two stages are called {name}"
      :repeated_flow(name) => "two flows are called {name}"
      :empty_route(flow) => "flow {flow} has an empty route"
      :unknown_stage(step) => "flow {step.flow} takes stage {step.stage}, which isn't listed"
      :loop_through(stage) => "the routes lead from stage {stage} back to itself"
      :unknown_original(flow) => "flow {flow} is a copy of a flow that isn't listed"
      :copy_of_copy(flow) => "flow {flow} is a copy of a copy, or of itself"
      :begins_elsewhere(flow) => "flow {flow} begins at another stage than its original"
      :no_curve(flow) => "flow {flow} has neither a curve nor an original"
      :other_curve(flow) => "flow {flow} has a curve that isn't its original's"
    }

    on_one_line(sentence)
  }
}
