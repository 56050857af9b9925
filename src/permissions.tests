test within {
  0o644, 0o755 => 0o644
  0o644, 0o711 => 0o644
  0o644, 0o700 => 0o600
  0o644, 0o744 => 0o600
  0o755, 0o750 => 0o750
  0o666, 0o705 => 0o606
  0o400, 0o777 => 0o400
}

test combined {
  0o444, 0o444 => 0o444
  0o664, 0o664 => 0o664
  0o600, 0o644 => 0o644
  0o444, 0o700 => 0o744
  0o666, 0o644 => 0o644
  0o666, 0o660 => 0o664
}
