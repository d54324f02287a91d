.controls { margin-bottom: 0.75rem }
.controls select { width: auto }
.totals { margin: 0 }
.note { margin: 0.8rem 0 0; font-size: 0.82rem }

@media screen { .packing { max-height: 70vh } }
@media print { .controls button { display: none } }
