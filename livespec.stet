// Tests a running component against a model that permits several responses.
//
// Describe the component in a Model, and tell a Tester what the component does.

pub module

part src/model

import ./src/machine { Edge, Label, Machine }
