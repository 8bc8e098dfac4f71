.stick {
  position: relative;
  height: 100%;
  border-radius: 2px;
  background: linear-gradient(#ffffff30, #ffffff70 30%, #ffffff00 60%, #00000026), var(--pipe);
  print-color-adjust: exact;
}

span, i { position: absolute; inset-block: 0 }
span { background: #ffffff8c }
i { width: 1.5px; background: #10151c }
