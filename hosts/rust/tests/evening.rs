use std::process::Command;

#[test]
fn the_demo_prints_the_evenings_chat() {
    let output = Command::new(env!("CARGO_BIN_EXE_editors"))
        .output()
        .unwrap();
    assert!(output.status.success());
    assert_eq!(
        String::from_utf8_lossy(&output.stdout),
        include_str!("evening.txt")
    );
}
