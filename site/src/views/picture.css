canvas { width: 100%; }
