# optiontrace
Reruns a test only under the option combinations that it actually reads, and condenses the outcomes into short conditions for passing and failing.
