import ./testing/builders { group }

fn unique_keys(groups: [Group]) -> List<Text> {
  unique_settings(Fleet { by_default: groups }, none, 9).map(((setting, _)) => copy setting.key)
}

expect unique_keys([group("g", ["host=a port=1", "host=b port=1", "host=c port=2"])]) == ["host"]
expect unique_keys([group("g", ["host=a", "host=b", "?", "."])]) == []
expect unique_keys([group("g", ["host=a", "host=b", "host=c", "host=c"])]) == []
