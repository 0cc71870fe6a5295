// What the scenario tests share. Each scene begins just after 09:00 on 2027-03-01.
import server/scenarios { TestClient, anonymous, as_user }
import ./main

pub fn with_server(scene: fn()) {
  settings: List<Text> = ["PRINCIPAL_NAME=principal", "PRINCIPAL_PASSWORD=principal password"]
  scenarios.run(main.main, settings: settings, scene)
}

pub fn log_in(name: Str) -> TestClient {
  as_user(name)
    .with_login(anonymous().post("/login", "name={name}&password={name}+password", :form))
}
